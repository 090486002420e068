// Prints one phone message as two very different engines would be sent it.
import speech { Engine, Lexicon, Piece, Pronunciation, Tag }
import time { Date }

fn confirmation(code: Str, seats: Int, day: Date) -> List<Piece> {
  [
    :voice("Joanna", [
      :text("Thanks for booking with Aer Síle. You have"),
      :number(seats),
      :text("seats on"),
      :date(day),
      :text("."),
      :pause(300ms),
      :rate(80, [
        :pause(200ms),
        :text("Your code is"),
        :code(code),
        :text(". Once more, that's"),
        :rate(75, [:code(code)]),
        :text("."),
      ]),
      :text("Please"),
      :emphasis(:strong, [:text("don't")]),
      :text("share it."),
    ]),
  ]
}

fn main() {
  script = confirmation("007B", 12, Date { year: 2027, month: 3, day: 21 })
  lexicon =
    Lexicon([Pronunciation { written: "Aer Síle", spoken: "Air Sheela", ipa: "ɛər ˈʃiːlə" }])

  Console.print("An engine that accepts every tag, in requests of 450 bytes:")
  full = Engine { tags: Tag.all, max_bytes: 450 }
  for request in speech.render(script, full, lexicon) { Console.print(request) }

  Console.print("\nAn engine that only has rates, in requests of 140 bytes:")
  basic = Engine { tags: [:rate], max_bytes: 140, has_bare_root: true }
  for request in speech.render(script, basic, lexicon) { Console.print(request) }
}
