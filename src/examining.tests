// Takes a test's machine from /proc to a diagnosis or a report.
import ./diagnosis { Diagnosis, diagnose }
import ./look { Look, next_look, watch }
import ./report { render }

pub fn take_looks(count: Int, top: Int = 10) -> List<Look> { watch(:x86_64, top, count, 1s) }

// Lets a test change the machine between the looks.
pub fn with_another_look(take looks: List<Look>) -> List<Look> {
  looks.push(next_look(:x86_64, looks[looks.size - 1]))
  looks
}

pub fn diagnosis_of(top: Int) -> Diagnosis { diagnose(take_looks(3, top)) }

pub fn report_on(top: Int) -> Text { render(diagnosis_of(top)) }

pub fn report_after(take looks: List<Look>) -> Text { render(diagnose(with_another_look(looks))) }

// The lines of the first section whose title begins with these words.
pub fn section_of(report: Str, title: Str) -> List<Text> {
  rest = report.cut_text(title).1 else panic("there's no \"{title}\" in {report}")
  rest.cut_text("\n\n").0.lines()[1..].map(line => "{line.trim()}")
}

pub fn doubts_on(top: Int) -> List<Text> { section_of(report_on(top), "Why that isn't certain:") }
