// The names in a notice, and how they're fitted onto its lines.

const max_lines = 3

// `joiner` is written after the name if another follows. A repeat is the name that closes a circle.
data Mention { name: Text, joiner: Text, is_repeat: Bool = false }

pub type RollCall { mentions: List<Mention>, circles: Size }

pub fn of_diners(names: [Text]) -> RollCall {
  RollCall { mentions: names.map(name => Mention { name, joiner: "," }), circles: 0 }
}

pub fn of_circles(circles: [List<Text>]) -> RollCall {
  var mentions = List<Mention>()
  for circle in circles {
    for name in circle { mentions.push(Mention { name, joiner: " →" }) }
    mentions.push(Mention { name: circle[0], joiner: ", and", is_repeat: true })
  }

  RollCall { mentions, circles: circles.size }
}

// Names everyone if there's room. Otherwise it names as many as fit, and counts the rest.
pub fn RollCall.lines(self, width: Int) -> List<Text> {
  claim result.size <= 3

  whole = wrap(phrases(@mentions), width)
  if whole.size <= max_lines { return whole }

  // It always leaves someone out, so that a circle that lacks only its repeat never ends "0 more".
  var shown = 0
  while @left_out(shown + 1) > 0 and @cut_short(shown + 1, width).size <= max_lines { shown += 1 }
  @cut_short(shown, width)
}

// Counts the diners who aren't among the first `shown` mentions.
fn RollCall.left_out(self, shown: Size) -> Int {
  @mentions[shown..].count(mention => not mention.is_repeat)
}

fn RollCall.cut_short(self, shown: Size, width: Int) -> List<Text> {
  in_all = if @circles > 1 { " ({@circles} circles in all)" } else { "" }
  wrap(phrases(@mentions[..shown]) + ["… and {@left_out(shown)} more{in_all}"], width)
}

fn phrases(mentions: [Mention]) -> List<Text> {
  List.filled_by(mentions.size, at => {
    if at + 1 < mentions.size { mentions[at].name + mentions[at].joiner } else { mentions[at].name }
  })
}

// A line breaks only between pieces, and not at any space, since a name such as "Bacon 2" has one.
fn wrap(pieces: [Text], width: Int) -> List<Text> {
  claim result.size <= pieces.size

  var lines = List<Text>()
  for piece in pieces {
    if edit lines.last() is some(line) and line.char_count() + 1 + piece.char_count() <= width {
      line.add(" {piece}")
    } else {
      lines.push(piece)
    }
  }

  lines
}

test "a circle whose closing name alone doesn't fit leaves a diner out, and counts them" {
  roll = of_circles([["Diotima 1000", "Foot", "Kant", "Mill"]])
  expect roll.lines(18) == ["Diotima 1000 →", "Foot → Kant", "… and 1 more"]
  expect roll.lines(19) == ["Diotima 1000 →", "Foot → Kant →", "Mill → Diotima 1000"]
}
