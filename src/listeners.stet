// Tells whether the job would notice one of its files being read, which would disturb it.
import ./kernel { OutputFiles }
import ./look { Look }
import ./outputs { Outlet, Output }
import ./procfs { Watch, parse_read_watches }

pub type Listener = lease | watch

pub fn read_watches(look: Look) -> Set<Watch> {
  Set.of(look.watchers.flat_map(watcher => {
    text = kernel.read_text(:fdinfo(watcher.task, watcher.descriptor.fd)) catch why {
      return if why is :gone { List<Watch>() } else { [Watch.on_anything] }
    }

    parse_read_watches(text)
  }))
}

// A file that's open for writing can only be leased through that very opening.
pub fn listener_to(output: Output, watches: Set<Watch>) -> Listener? {
  if output.any(outlet => outlet.descriptor.has_lease) { return :lease }
  if output.any(outlet => may_be_watched(outlet, watches)) { :watch } else { none }
}

// Devices aren't compared, since a watch and `stat` number them differently on btrfs and overlays.
fn may_be_watched(outlet: Outlet, watches: Set<Watch>) -> Bool {
  if watches.is_empty() { return false }
  if watches.has(:on_anything) or watches.has(:on_inode(outlet.descriptor.inode)) { return true }

  // Even a deleted file is heard by the folder that it was in.
  folder = folder_of(outlet) else return true
  watches.has(:on_inode(folder))
}

fn folder_of(outlet: Outlet) -> u64? {
  u64.of(try OutputFiles.folder_of((try outlet.state).id, try outlet.path))
}
