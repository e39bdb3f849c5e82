// Reading the voters that an officer has pasted or typed, by address or by staff number.
import calls
import email { Email }
import unicode
import server/store
import ../share/election { Name }
import ../share/names
import ./state { PaperKey, PaperVoter }

fn refusal(message: Str) -> calls.CallError { calls.invalid(message, field: "pasted") }

// ## Addresses

// Every word has to be an address. If others were skipped, "ann meier@example.com" would give a
// vote to the wrong person.
pub fn addresses(pasted: Str) -> List<Text> {
  var found = List<Text>()
  spaced = pasted.replace(",", " ").replace(";", " ")
  for word in unicode.words(spaced) {
    address = Email.read(word)
      else fail refusal("“{word.first_bytes(100)}” isn't an email address, so nobody was added.")
    found.push("{address}")
  }

  if found.is_empty() { fail refusal("Enter an email address.") }
  found
}

// ## Paper voters

const max_number_size = 20

// A staff number as it's saved, so that its case makes no difference.
pub fn staff_number(typed: Str) -> Text {
  var number = ""
  for char in unicode.nfc(unicode.trim(typed)).chars {
    number.push_char(unicode.upper_char(unicode.fold_char(char)))
  }

  number
}

// Returns the names of those who aren't on the roll yet, by number.
pub fn new_paper_voters(
  roll: store.Table<PaperKey, PaperVoter>,
  id: Str,
  pasted: Str,
) -> Map<Text, Name> {
  if unicode.trim(pasted).is_empty() { fail refusal("Enter a paper voter.") }

  var found = Map<Text, Name>()
  for index, line in pasted.replace("\r\n", "\n").replace("\r", "\n").lines() {
    if unicode.trim(line).is_empty() { continue }
    (number, name) = read_line(line, index + 1)
    known: Name? = if found.get(number) is some(above) {
      above
    } else {
      roll.get((id, number))?.name
    }

    if known is some(other) {
      if names.spelling(other) != names.spelling(name) {
        fail bad_line(index + 1, "gives {number} to {name}, but that's {other}'s number")
      }
    } else {
      found[number] = name
    }
  }

  found
}

fn read_line(line: Str, line_number: Int) -> (Text, Name) {
  (before, some(after)) = line.cut_in(ascii_set(",\t"))
    else fail bad_line(line_number, "needs a staff number, a comma or a tab, and a name")

  number = staff_number(before)
  (_, others) =
    unicode.split_prefix_where(number, char => unicode.is_letter(char) or unicode.is_digit(char))
  if not others.is_empty() or not (1 <= number.char_count() <= max_number_size) {
    fail bad_line(line_number, "needs a staff number of 1 to {max_number_size} letters or digits")
  }

  if Name.of(unicode.words(after).join(" ")) is some(name) and names.spelling(name) != "" {
    return (number, name)
  }

  fail bad_line(line_number, "needs a name of up to 100 characters")
}

fn bad_line(line_number: Int, fault: Str) -> calls.CallError {
  refusal("Line {line_number} {fault}, so nobody was added.")
}
