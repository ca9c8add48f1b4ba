const words: List<Text> = [
  "Ann", " ann ", "Anna", "Joanne", "Bo", "ANN@example.com", "nn", "am", "",
]

type Name = Int where 0 <= it < 7
type Typed = Int where 0 <= it < 9

fn colleague(name: Str, mailbox: Str) -> Contact {
  Contact { id: mailbox, name, email: "{mailbox}@example.com", team: "", topics: "" }
}

test "a whole address comes first, then whole names, parts of names and parts of addresses" (
  names: [Name; 12],
  word: Typed,
) {
  // Ann joined last, and half of the other addresses end in hers.
  people = List.filled_by(12, n => {
    colleague(words[names[n]], if n == 11 { "ann" } else if n % 2 == 0 { "{n}ann" } else { "{n}" })
  })

  typed = words[word].trim().lower_ascii()
  groups = [
    people.filter(it => it.email == typed),
    people.filter(it => it.name.trim().lower_ascii() == typed),
    people.filter(it => it.name.lower_ascii().contains(typed)),
    people.filter(it => "{it.id}@example.com".contains(typed)),
  ]

  var expected = List<Contact>()
  for person in groups.flat_map(group => group) {
    if expected.size < 8 and not expected.has(person) { expected.push(person) }
  }

  expect suggestions(people, words[word].trim()) == expected
}

test "a whole address finds its owner among many that differ only in their accents" {
  people = ["e", "é", "è", "ê", "ë", "ē", "ė", "ę", "ě", "ẽ"].map(it => colleague("Jo", "jos{it}"))
  for person in people {
    expect suggestions(people, "{person.id}@EXAMPLE.com").first() == person
  }
}

test "accents needn't be typed, even for a whole name or address" {
  crowd = List.filled_by(8, n => colleague("Zoey {n}", "{n}zoe"))
  for typed in ["zoe", "zoe@example.com"] {
    expect suggestions(crowd + [colleague("Zoë", "zoë")], typed).first()?.name == "Zoë"
  }
}
