// Cuts a long code or a phone number into the groups that it's said in.
import unicode
import ./chars
import ./problem { Problem }
import ./script { GroupSize }

pub fn of_code(code: Str, size: GroupSize) -> List<Text> {
  claim if succeeds { essential_in(result) == essential(code) }

  var groups = List<Text>(), room = 0
  seen = characters(code)
  for at, character in seen {
    invariant essential_in(groups) == essential_in(seen[..at])

    if is_separator(character) {
      room = 0
    } else if room == 0 {
      groups.push(character)
      room = size - 1
    } else {
      proof last_group_grows(groups, character)
      groups[groups.size - 1].add(character)
      room -= 1
    }
  }

  if groups.is_empty() { fail Problem.no_groups }
  groups
}

fn is_separator(character: Str) -> Bool {
  claim if result { essential(character) == [] }

  character.char_list().all(chars.separates_groups)
}

// Returns the characters that a person sees.
fn characters(code: Str) -> List<Text> {
  claim essential_in(result) == essential(code)

  var found = List<Text>(), rest = code
  while not rest.is_empty() {
    invariant essential_in(found) + essential(rest) == essential(code)

    character = unicode.first_graphemes(rest, 1)
    prove rest == character + rest[character.size..]
    rest = rest[character.size..]
    found.append(counted_parts(character))
  }

  found
}

// An invisible character counts as none. A space or a dash is parted from any accent that's
// attached to it, so that the accent isn't dropped with it.
fn counted_parts(character: Str) -> List<Text> {
  claim essential_in(result) == essential(character)

  visible = character.char_list().filter(c => not chars.is_invisible(c))
  if not visible.is_empty() and not visible.any(chars.separates_groups) { return [character] }
  proof visible_is_enough(character.char_list())
  visible.map(c => "{c}")
}

pub fn of_phone(number: Str) -> List<Text> {
  claim if succeeds { joined(result) == dialed(number) }

  var groups = List<Text>(), run = "", plus = ""
  for c in number.chars {
    invariant plus + joined(groups) + run + dialed(_rest) == dialed(number)

    if c is '0'..='9' {
      run.push_char(c)
    } else if c == '+' {
      if not (plus.is_empty() and groups.is_empty() and run.is_empty()) { fail Problem.bad_phone }
      plus = "+"
    } else if chars.separates_groups(c) or c is '.' | '/' | '(' | ')' {
      groups.append(of_digits(run))
      run.clear()
    } else if not chars.is_invisible(c) {
      fail Problem.bad_phone
    }
  }

  groups.append(of_digits(run))
  if groups.is_empty() { fail Problem.bad_phone }
  proof prefix_is_joined(plus, groups)
  [plus + groups[0]] + groups[1..]
}

// Guesses the groups of a run of digits, by how numbers are written in North America.
fn of_digits(run: Str) -> List<Text> {
  claim joined(result) == run

  var groups = List<Text>(), rest = run
  if run.size == 11 and run[0] == '1' {
    groups.push("1")
    rest = run[1..]
  }

  while run.size >= 6 and rest.size > 4 {
    groups.push(rest[..3])
    rest = rest[3..]
  }

  if not rest.is_empty() { groups.push(rest) }
  groups
}

// The claims above are written in these terms, which are never compiled.

// Returns a code's code points, apart from spaces, dashes and invisible characters.
spec fn essential(code: [u8]) -> List<Int> { utf8_chars(code).filter(point => is_essential(point)) }

spec fn essential_in(parts: [[u8]]) -> List<Int> { parts.flat_map(part => essential(part)) }

spec fn is_essential(point: Int) -> Bool {
  not unicode.is_default_ignorable_spec(point)
    and not (u32.of(point) is some(n) and Char.of(n) is some(c) and chars.separates_groups(c))
}

spec fn dialed(number: [u8]) -> List<u8> { number.filter(byte => byte is '0'..='9' | '+') }

spec fn joined(parts: [[u8]]) -> List<u8> { parts.flat_map(part => part) }

proof fn visible_is_enough(parts: [Char]) {
  claim essential_in(parts.filter(c => not chars.is_invisible(c)).map(c => "{c}"))
    == parts.map(c => Int(u32(c))).filter(point => is_essential(point))

  if parts.last() is some(last) {
    visible_is_enough(parts[..parts.size - 1])
    prove utf8_chars("{last}") == [Int(last)]
  }
}

proof fn last_group_grows(groups: [Text], character: Str) {
  require groups.size > 0

  spec last = groups.size - 1
  claim essential_in(groups[..last]) + essential(groups[last].bytes + character)
    == essential_in(groups) + essential(character)
}

proof fn prefix_is_joined(prefix: [u8], parts: [[u8]]) {
  require parts.size > 0
  claim joined([prefix + parts[0]] + parts[1..]) == prefix + joined(parts)
}
