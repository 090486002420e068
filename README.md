# speech

A Stet package that builds SSML, the XML used for speech, from typed pieces such as codes, dates and pauses. You say which tags your engine accepts and how large a request may be. It spells out what the engine can't read, and returns requests to play in order.

Add it to a program with `stet add PATH/TO/THIS/FOLDER local/speech`.

```stet
import local/speech { Engine, Lexicon, Piece, Pronunciation }

fn main() {
  script: List<Piece> = [
    :voice("Joanna", [
      :text("Your ACME order has"), :number(42), :text("items."),
      :pause(200ms), :pause(300ms),
      :rate(80, [:text("Your code is"), :code("0042"), :text(".")]),
    ]),
  ]

  engine = Engine { tags: [:voice, :rate, :pause], max_bytes: 130, has_bare_root: true }
  lexicon = Lexicon([Pronunciation { written: "ACME", spoken: "ack me" }])
  for request in speech.render(script, engine, lexicon) { Console.print(request) }
}
```
```xml
<speak><voice name="Joanna">Your ack me order has forty-two items. <break time="500ms"/></voice></speak>
<speak><voice name="Joanna"><prosody rate="80%">Your code is zero, zero, four, two.</prosody></voice></speak>
```

[demo/main.stet](demo/main.stet) sends one message to two very different engines.

## Pieces
Pieces are separate words, so they need no spaces around them. Punctuation at the start of a text stays with the piece before it.

| Piece | Engine's tag | With the tag | Without it |
|-|-|-|-|
| `:text("…")` | | escaped text | |
| `:code("007B")` | `:code` | `<say-as interpret-as="characters">` | zero, zero, seven, B |
| `:number(42)` | `:number` | `<say-as interpret-as="cardinal">` | forty-two |
| `:decimal(250, 2)`, or `speech.decimal(price)` for a Decimal | `:number` | the same | two point five zero |
| `:ordinal(22)` | `:ordinal` | `<say-as interpret-as="ordinal">` | twenty-second |
| `:date(day)` | `:date` | `<say-as interpret-as="date">` | January seventh, twenty twenty-seven |
| `:time(time_of_day)` | `:time` | `<say-as interpret-as="time">` | three oh five PM |
| `:pause(500ms)` | `:pause` | `<break>` | a comma or an ellipsis |
| `:sentence([…])` | `:sentence` | `<s>` | a period |
| `:voice("Joanna", […])` | `:voice` | `<voice>` | just the words |
| `:rate(80, […])` | `:rate` | `<prosody rate>` | just the words |
| `:emphasis(:strong, […])`, or `:moderate` or `:reduced` | `:emphasis` | `<emphasis>` | just the words |

Neighboring pauses add up. Nested rates multiply, so 50% inside 150% is written as one rate of 75%. The innermost voice and emphasis win.

## Engines
| Field | Default | Meaning |
|-|-|-|
| `tags` | | What the engine accepts. `speech.Tag.all` is everything. |
| `max_bytes` | | The size of the largest request, in bytes of UTF-8, tags included. |
| `language` | `"en-US"` | The root's `xml:lang`. Values are only spelled out in English, so other languages need their tags. |
| `slowest_rate`, `fastest_rate` | 20, 200 | A rate outside this range is spoken at the nearer end of it. |
| `longest_break` | `10s` | A longer pause is written as several breaks. |
| `has_bare_root` | `false` | Writes a plain `<speak>` in place of the standard SSML 1.1 root. |

## Pronunciations
The lexicon is optional, and can be built once for many scripts. An entry matches a whole word or phrase within one `:text`, and the longest match wins. Case counts unless the entry has `ignores_case: true`. A match becomes a `<phoneme>` if it has an `ipa` and the engine accepts `:phoneme`, or else a `<sub>` if it accepts `:alias`, or else its `spoken` respelling.

Where a plain respelling would touch another word or a number, one space goes between them, so that with "&" listed, "AT&T" becomes "AT and T". None is added beside punctuation, before a possessive "'s", or beside a character of a script that's written without spaces.

A mark that's part of a listed word, like the period of "Ave.", is never heard. So at a marked sentence's end or a pause, the word gets the period, comma or ellipsis that any other would, unless it's a plain respelling that ends in punctuation of its own.

In unmarked text, nothing can tell whether that period also ends a sentence, so none is added: "Elm Ave. Then turn left" becomes "Elm Avenue Then turn left". To keep the end, mark the sentence, as in `[:sentence([:text("Go to Elm Ave.")]), :text("Then turn left.")]`, or put a `:pause` after it.

## Splits and refusals
A request ends at the last sentence end that fits. If there's none, it ends at a comma or a pause, or failing that between words. A typed value, a pause or a listed phrase is never split, so if one can't fit in a request of its own, `render` fails with `:too_large` and the size that it needs. [src/problem.stet](src/problem.stet) lists the other refusals, such as a blank code, and [NOTES.md](NOTES.md) has the finer rules.

## What's proved and what's tested
These are proved:
- No request that `render` returns is larger than `max_bytes`.
- Once a script is cut into units (words, marks, values and pauses), the splitter assigns each unit to exactly one request, in order. It only refuses a script if some unit doesn't fit alone.
- Each request ends at the best-ranked place that it reaches before it runs out of room, and no place outranks a sentence end.
- Escaped text has no `<`, `>` or `"` in it.

The rest is only tested: cutting a script into units and ranking the places between them, writing out the units that a request was assigned, that requests are well-formed and use only the accepted tags, that each word keeps its voice and rate, merging pauses, that each pause and marked sentence end leaves a tag or a mark, pronunciations and the spaces around them, and the wording of codes and other values. Most of that is tried on generated scripts, whose requests are read back by a separate XML reader. A 3 MB script takes well under a second. The output hasn't been tried on a real speech engine.
