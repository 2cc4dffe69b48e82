// Gathers the slips of several files, along with what's wrong with them.
import time { Date }
import ./codec
import ./slips { Register, SlipId }

pub type Intake {
  today: Date,
  register: Register = Register(),
  has_broken_record: Bool = false,
  pub readonly record_count: Int = 0,
  pub readonly messages: Set<Text> = Set(),  // A file that's read twice is only reported once.
}

pub data BrokenRecord {}

pub BrokenRecord is Shown {
  fn text(self) -> LogLine {
    "nothing was done, because a broken record could hide a withdrawal"
  }
}

pub fn Intake.new(today: Date) -> Intake { Intake { today } }

pub fn Intake.add_file(edit self, name: Str, file: [u8]) {
  // The register gains the file's answers, and loses none of its own.
  claim every id: SlipId {
    @register.answers(id)
      == (old @register).answers(id) + slips.answers_for(codec.read(file, @today).slips, id)
  }

  claim @has_broken_record
    == (old @has_broken_record
      or codec.read(file, @today).problems.any(problem => problem.fault.cause is :broken(_)))

  contents = codec.read(file, @today)
  @register.add_all(contents.slips)
  @record_count += contents.slips.size
  for problem in contents.problems {
    @messages.add("{name}:{problem.line_number}: {problem.message()}")
  }

  if contents.problems.any(problem => problem.fault.cause is :broken(_)) {
    @has_broken_record = true
  }
}

// This is the only way to the slips, so that nothing is merged or printed from a part of them.
pub fn Intake.whole_register(self) -> read Register {
  claim fails == @has_broken_record

  if @has_broken_record { fail BrokenRecord {} }
  @register
}
