// Cuts a long code into the groups that it's said in.
import unicode
import ./english
import ./problem { Problem }
import ./prose
import ./script { GroupSize }

pub fn of_code(code: Str, size: GroupSize) -> List<Text> {
  var groups = List<Text>(), room = 0
  for character in characters(code) {
    if prose.starts_with(character, english.is_space_or_dash) {
      room = 0
    } else if room == 0 {
      groups.push(character)
      room = size - 1
    } else {
      groups[groups.size - 1].add(character)
      room -= 1
    }
  }

  if groups.is_empty() { fail Problem.no_groups }
  groups
}

// Returns the characters that a person sees. A space or a dash is parted from any accent that's
// attached to it, so that the accent isn't dropped with it.
fn characters(code: Str) -> List<Text> {
  var found = List<Text>()
  for character in unicode.graphemes(code) {
    visible = character.char_list().filter(c => not prose.is_invisible(c))
    if visible.is_empty() or visible.any(english.is_space_or_dash) {
      found.append(visible.map(c => "{c}"))
    } else {
      found.push(character)
    }
  }

  found
}
