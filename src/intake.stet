// Gathers the slips of several files, along with what's wrong with them.
import time { Date }
import ./codec
import ./slips { Register }

pub type Intake {
  today: Date,
  register: Register = Register(),
  pub readonly record_count: Int = 0,
  pub readonly broken_count: Int = 0,
  pub readonly messages: Set<Text> = Set(),  // A file that's read twice is only reported once.
}

pub fn Intake.new(today: Date) -> Intake { Intake { today } }

pub fn Intake.add_file(edit self, name: Str, file: [u8]) {
  contents = codec.read(file, @today)
  for slip in contents.slips { @register.add(slip) }
  @record_count += contents.slips.size
  for problem in contents.problems {
    @messages.add("{name}:{problem.line_number}: {problem.message()}")
    if problem.fault.cause is :broken(_) { @broken_count += 1 }
  }
}
