// Cuts a long code or a phone number into the groups that it's said in.
import unicode
import ./english
import ./problem { Problem }
import ./prose
import ./script { GroupSize }

pub fn of_code(code: Str, size: GroupSize) -> List<Text> {
  var groups = List<Text>(), room = 0
  for character in characters(code) {
    if prose.starts_with(character, english.is_space_or_dash) {
      room = 0
    } else if room == 0 {
      groups.push(character)
      room = size - 1
    } else {
      groups[groups.size - 1].add(character)
      room -= 1
    }
  }

  if groups.is_empty() { fail Problem.no_groups }
  groups
}

// Returns the characters that a person sees. A space or a dash is parted from any accent that's
// attached to it, so that the accent isn't dropped with it.
fn characters(code: Str) -> List<Text> {
  var found = List<Text>()
  for character in unicode.graphemes(code) {
    visible = character.char_list().filter(c => not prose.is_invisible(c))
    if visible.is_empty() or visible.any(english.is_space_or_dash) {
      found.append(visible.map(c => "{c}"))
    } else {
      found.push(character)
    }
  }

  found
}

pub fn of_phone(number: Str) -> List<Text> {
  var groups = List<Text>(), run = "", plus = ""
  for c in number.chars {
    if c is '0'..='9' {
      run.push_char(c)
    } else if c == '+' {
      if not (plus.is_empty() and groups.is_empty() and run.is_empty()) { fail Problem.bad_phone }
      plus = "+"
    } else if english.is_space_or_dash(c) or c is '.' | '/' | '(' | ')' {
      groups.append(of_digits(run))
      run.clear()
    } else if not prose.is_invisible(c) {
      fail Problem.bad_phone
    }
  }

  groups.append(of_digits(run))
  if groups.is_empty() { fail Problem.bad_phone }
  groups[0] = plus + groups[0]
  groups
}

// Guesses the groups of a run of digits, by how numbers are written in North America.
fn of_digits(run: Str) -> List<Text> {
  var groups = List<Text>(), rest = run
  if run.size == 11 and run[0] == '1' {
    groups.push("1")
    rest = run[1..]
  }

  while run.size >= 6 and rest.size > 4 {
    groups.push(rest[..3])
    rest = rest[3..]
  }

  if not rest.is_empty() { groups.push(rest) }
  groups
}
