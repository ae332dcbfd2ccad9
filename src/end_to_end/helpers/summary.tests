// Helpers that write the summary that a test expects, and read figures from one that was printed.

pub data Summary {
  trials: Int,
  sessions: Int = 1,
  opening_pair: Text? = none,
  different_pairs: Int,
  faces_used: Text,
  most_showings: Int,
  percent: Text = "99.9",
  effects: List<Effect>,
  warnings: List<Text> = [],  // Each is a paragraph.
}

pub data Effect { feature: Text, guess: Text, error: Text }

pub fn Effect.new(feature: Str, guess: Str, error: Str) -> Effect {
  Effect { feature, guess, error }
}

// The exact layout. It shares nothing with the code that prints it.
pub fn Summary.text(self) -> Text {
  opening = if @opening_pair is some(pair) { "\nOpening pair             {pair}" } else { "" }
  overview = """
    Trials                   {@trials}
    Sessions                 {@sessions}{opening}
    Different pairs          {@different_pairs}
    Faces used               {@faces_used}
    Most showings of a face  {@most_showings}
    D-efficiency             at least {@percent}%
    """
  ([overview, table_of(@effects)] + @warnings).join("\n\n") + "\n"
}

fn table_of(effects: [Effect]) -> Text {
  heading = Effect("Feature", "Guess", "Standard error")
  rows = [heading] + effects
  widest = rows.map(row => width_of(row.feature)).max() else panic("there's a heading")
  lines = rows.map(row => {
    feature = row.feature + " ".repeat(widest - width_of(row.feature))
    guess = row.guess.pad_start(heading.guess.size)
    "{feature}  {guess}  {row.error.pad_start(heading.error.size)}"
  })

  lines.join("\n")
}

// A kana takes two columns, and its combining voicing mark takes none.
fn width_of(name: Str) -> Int {
  name.char_list().sum(char => match char {
    ' '..='~' => 1
    '\u{3099}' => 0
    else => 2
  })
}

pub const far_off_advice = "Check for a typing slip or a code for a missing value."

pub fn far_off_warning(lines: [Text]) -> Text { "{lines.join("\n")}\n{far_off_advice}" }

// What follows a label such as "Trials", if the summary has that line.
pub fn printed_figure(printed: Str, label: Str) -> Text? {
  line = try printed.lines().first_where(each => each.starts_with("{label}  "))
  line.trim_prefix(label).trim()
}

pub fn printed_percent(printed: Str) -> F64 {
  figure = printed_figure(printed, "D-efficiency") else panic("there's a summary")
  figure.trim_prefix("at least ").trim_suffix("%").to_float() else panic("it's a number")
}

// The rows of the table of standard errors, in order.
pub fn printed_effects(printed: Str) -> List<Effect> {
  rows = printed.split_text("\n\n").first_where(paragraph => paragraph.starts_with("Feature  "))
    else panic("there's a table")
  rows.lines()[1..].map(line => {
    [feature, guess, error] = line.words().list() else panic("a row has three cells")
    Effect(feature, guess, error)
  })
}
