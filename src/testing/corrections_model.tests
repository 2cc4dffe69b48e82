// A generated school whose files have mistakes and corrections, and a slow model that mends them by
// hand. It's written from README.md, and shares no code with the program.
import random
import ../consent { Question, Reply }
import ./school_model { Entry, Party, Record, School }

// The dates are in September 2020, and the 4th is in the future.
pub const today = 3

const taken_back = " 1/9, withdrawn 2/9"

data Place { child: Text, trip: Text }

// `rest` is what's typed after the word, if there's no day.
data Typed { place: Place, question: Question, word: Text, day: Int?, rest: Text = "" }
type Fix = same(Place, Place) | redate(Typed, Int)

pub data Mended { parties: List<Party>, typed: List<Typed>, fixes: List<Fix>, undos: List<Fix> }

// ## Generating one

pub fn Mended.new(seed: u64) -> Mended {
  var rng = random.new(seed)
  parties = School(seed).parties.first_items(1 + rng.below(2))
  placed = places_in(parties)
  places = [pick(edit rng, placed), pick(edit rng, placed)] + List.filled_by(4, _ => Place {
    child: pick(edit rng, school_model.children),
    trip: pick(edit rng, school_model.trips),
  })

  typed = List.filled_by(1 + rng.below(25), _ => draw_answer(edit rng, places))
  drawn = List.filled_by(rng.below(25), _ => draw_fix(edit rng, places, typed)).filter(is_allowed)
  undos = drawn.filter(_ => rng.below(5) == 0)
  Mended { parties, typed, fixes: drawn.filter(_ => rng.below(10) > 0), undos }
}

fn pick<T: Copy>(edit rng: random.Rng, items: [T]) -> T { items[rng.below(items.size)] }

fn draw_answer(edit rng: random.Rng, places: [Place]) -> Typed {
  has_day = rng.below(4) > 0
  Typed {
    place: pick(edit rng, places),
    question: pick(edit rng, [Question.travel, :photos]),
    word: pick(edit rng, ["yes", "yes", "yes", "yes", "no", "withdrawn", "yse"]),
    day: if has_day { 1 + rng.below(4) } else { none },
    rest: if has_day { "" } else { pick(edit rng, ["", " 1/9", " 2/9", taken_back]) },
  }
}

fn draw_fix(edit rng: random.Rng, places: [Place], typed: [Typed]) -> Fix {
  match rng.below(8) {
    0 => :same(pick(edit rng, places), pick(edit rng, places))
    1 => :redate(draw_answer(edit rng, places), 1 + rng.below(today))
    else => :redate(pick(edit rng, typed), 1 + rng.below(today))
  }
}

fn is_allowed(fix: Fix) -> Bool {
  :redate(typed, new_day) = fix else return true
  if typed.day is some(day) { return typed.word == "yes" and new_day < day }
  typed.word is "yes" | "yse" or typed.rest != ""
}

fn places_in(parties: [Party]) -> List<Place> {
  parties.flat_map(party => party.children.map(child => Place { child, trip: party.trip }))
}

// ## Its files

fn Place.text(self) -> Text { "{@child} | {@trip}" }

fn Typed.field(self) -> Text {
  "{@question.name}={@word}{if @day is some(day) { " 2020-09-0{day}" } else { @rest }}"
}

fn Fix.text(self) -> Text {
  match self {
    :same(one, other) => "same | {one.text()} | {other.text()}"
    :redate(typed, day) => "redate | {typed.place.text()} | {typed.field()} | 2020-09-0{day}"
  }
}

fn Fix.turned(self) -> Fix {
  if self is :same(one, other) { :same(other, one) } else { self }
}

// Each undo is typed another way than what it undoes.
pub fn Mended.lines(self) -> List<Text> {
  @typed.map(typed => "v3 | {typed.place.text()} | {typed.field()}\n")
    + @fixes.map(fix => "{fix.text()}\n")
    + @undos.map(fix => "undo | {fix.turned().text().replace("Ada", "ADA")}\n")
}

// A merge loses an unknown word that has a date, and writes `unreadable`, which is no flaw.
pub fn Mended.merged(self) -> Mended {
  typed = @typed.map(one => {
    if one.word == "yse" and one.day is not none {
      Typed { ..one, word: "unreadable" }
    } else {
      one
    }
  })

  Mended { ..self, typed }
}

// ## What it means

// A yes that mentions a refusal is redated as an unknown word is.
fn Typed.is_yes(self) -> Bool { @word == "yes" and @rest != taken_back }

fn Mended.holding(self) -> List<Fix> {
  @fixes.filter(fix => not @undos.has(fix) and not @undos.has(fix.turned()))
}

fn Mended.redates(self) -> List<(Typed, Int)> {
  @holding().filter_map(fix => {
    :redate(typed, day) = fix else return none
    if not typed.is_yes() or @typed.has(typed) { (typed, day) } else { none }
  })
}

fn Mended.is_covered(self, typed: Typed) -> Bool {
  @redates().any(((quoted, _)) => {
    quoted == typed
      or (typed.word is "yse" | "unreadable"
        and typed.day is not none
        and quoted == Typed { ..typed, word: "yes" })
  })
}

// The numbers of the lines that have to be reported.
pub fn Mended.flawed_lines(self) -> List<Int> {
  var numbers = List<Int>()
  for index, typed in @typed {
    is_sound = typed.word != "yse" and typed.day is some(day) and day <= today
    if not is_sound and not @is_covered(typed) { numbers.push(index + 1) }
  }

  numbers
}

fn Mended.redated(self) -> List<Typed> {
  redates = @redates()
  @typed.filter(typed => not @is_covered(typed)) + redates.map(((typed, _)) => {
    days = redates.filter(other => other.0 == typed).map(other => other.1)
    if typed.is_yes() { return Typed { ..typed, day: days.min() } }
    Typed { ..typed, word: typed.word.replace("yes", "unreadable"), day: days.max() }
  })
}

fn Mended.joined_to(self, start: Place) -> List<Place> {
  joins = @holding().flat_map(fix => [fix, fix.turned()])
  var found: List<Place> = [start]
  for _ in joins {
    for join in joins {
      if join is :same(one, other) and found.has(one) { _ = found.push_unique(other) }
    }
  }

  found
}

// The children in groups who are joined to another, each as a message has to name them.
pub fn Mended.clashing(self) -> List<Text> {
  placed = places_in(@parties)
  placed
    .filter(place => @joined_to(place).count(other => placed.has(other)) > 1)
    .map(place => "\"{place.child}\" on \"{place.trip}\"")
}

// The same school, as it would be if nobody had made the mistakes that are corrected.
pub fn Mended.by_hand(self) -> School {
  placed = places_in(@parties)
  records = @redated().map(typed => {
    place = @joined_to(typed.place).first_where(other => placed.has(other)) else typed.place
    is_doubtful = typed.word == "yes" and not (typed.day is some(day) and day <= today)
    reply = if is_doubtful {
      Reply.unreadable
    } else {
      Reply.from_name(typed.word) else Reply.unreadable
    }

    entry = Entry { question: typed.question, reply, day: typed.day }
    Record { child: place.child, trip: place.trip, entries: [entry] }
  })

  School { parties: @parties, records }
}
