// The examples in README.md give what it shows.
import speech { Engine, Lexicon, Piece, Pronunciation }
import ./helpers { said }

test "the first example is two requests" {
  script: List<Piece> = [
    :voice("Joanna", [
      :text("Your ACME order has"),
      :number(42),
      :text("items."),
      :pause(200ms),
      :pause(300ms),
      :rate(80, [:text("Your code is"), :code("0042"), :text(".")]),
    ]),
  ]

  engine = Engine { tags: [:voice, :rate, :pause], max_bytes: 130, has_bare_root: true }
  lexicon = Lexicon([Pronunciation { written: "ACME", spoken: "ack me" }])
  expect speech.render(script, engine, lexicon) == [
    `<speak><voice name="Joanna">Your ack me order has forty-two items. `
      + `<break time="500ms"/></voice></speak>`,
    `<speak><voice name="Joanna"><prosody rate="80%">Your code is zero, zero, four, two.`
      + "</prosody></voice></speak>",
  ]
}

test "the example of money and groups has a break in each gap" {
  script: List<Piece> = [
    :text("You owe"),
    :money("USD", 1250, 2),
    :text("on account"),
    :grouped_code("0042", 2),
    :text(". Call"),
    :phone("555-0100"),
    :text("."),
  ]

  expect said(script, tags: [:pause])
    == `You owe twelve dollars and fifty cents on account zero, zero <break time="300ms"/> `
      + `four, two. Call five, five, five <break time="300ms"/> zero, one, zero, zero.`
}
