# speech

This Stet package builds SSML, the XML that speech engines read. It's for voice menus and read-aloud features, which have to say the code 0042 differently from the quantity 42.

You write a script out of typed pieces, such as text, codes, dates and pauses. You also say which tags your engine accepts, and how large a request may be. The package spells out what the engine can't read, and returns requests for you to play in order.

## Rendering a script
Add the package to your program with `stet add PATH/TO/THIS/FOLDER local/speech`. Then put this in the program's src/main.stet, and run it with `stet run`.

```stet
import local/speech { Engine, Lexicon, Piece, Pronunciation }

fn main() {
  script: List<Piece> = [
    :voice("Joanna", [
      :text("Your ACME order has"), :number(42), :text("items."),
      :pause(200ms), :pause(300ms),
      :rate(80, [:text("Your code is"), :code("0042"), :text(".")]),
    ]),
  ]

  engine = Engine { tags: [:voice, :rate, :pause], max_bytes: 130, has_bare_root: true }
  lexicon = Lexicon([Pronunciation { written: "ACME", spoken: "ack me" }])
  for request in speech.render(script, engine, lexicon) { Console.print(request) }
}
```

It prints two requests, since the script doesn't fit in 130 bytes. The second one resumes in Joanna's voice. This engine has no tags for numbers or codes, so both are spelled out.

```xml
<speak><voice name="Joanna">Your ack me order has forty-two items. <break time="500ms"/></voice></speak>
<speak><voice name="Joanna"><prosody rate="80%">Your code is zero, zero, four, two.</prosody></voice></speak>
```

`render` takes a script, an engine and, if you have one, a pronunciation list. The next three sections describe them. [demo/main.stet](demo/main.stet) is a longer example, which renders one message for two very different engines.

## Pieces
A script is a list of pieces. They're separate words, so they need no spaces around them. Punctuation at the start of a text stays with the piece before it.

| Piece | Engine's tag | With the tag | Without it |
|-|-|-|-|
| `:text("…")` | | escaped text | |
| `:code("007B")` | `:code` | `<say-as interpret-as="characters">` | zero, zero, seven, B |
| `:grouped_code("00429", 3)` | `:code` | the same for each group | zero, zero, four... two, nine |
| `:phone("555-0100")` | `:phone` | `<say-as interpret-as="telephone">` | its groups, as a grouped code's are said |
| `:number(42)` | `:number` | `<say-as interpret-as="cardinal">` | forty-two |
| `:decimal(250, 2)`, or `speech.decimal(price)` for a Decimal | `:number` | the same | two point five zero |
| `:money("USD", 1250, 2)`, or `speech.money("USD", price)` for a Decimal | `:money` | `<say-as interpret-as="currency">` | twelve dollars and fifty cents |
| `:ordinal(22)` | `:ordinal` | `<say-as interpret-as="ordinal">` | twenty-second |
| `:date(day)` | `:date` | `<say-as interpret-as="date">` | January seventh, twenty twenty-seven |
| `:time(time_of_day)` | `:time` | `<say-as interpret-as="time">` | three oh five PM |
| `:pause(500ms)` | `:pause` | `<break>` | a comma or an ellipsis |
| `:sentence([…])` | `:sentence` | `<s>` | a period |
| `:voice("Joanna", […])` | `:voice` | `<voice>` | just the words |
| `:rate(80, […])` | `:rate` | `<prosody rate>` | just the words |
| `:emphasis(:strong, […])`, or `:moderate` or `:reduced` | `:emphasis` | `<emphasis>` | just the words |

Neighboring pauses add up. Nested rates multiply, so 50% inside 150% is written as one rate of 75%. The innermost voice and emphasis win.

## Engines
An `Engine` describes the speech engine that you'll send the requests to. You have to give `tags` and `max_bytes`, and the other fields have defaults.

| Field | Default | Meaning |
|-|-|-|
| `tags` | | What the engine accepts. `speech.Tag.all` is everything. |
| `max_bytes` | | The size of the largest request, in bytes of UTF-8, tags included. |
| `opening_bytes` | none | The opening size: a smaller size for the first request, of one byte or more, counted as `max_bytes` is. Set it when a listener is waiting for a long script to start, since they hear nothing until the engine has finished that request. |
| `language` | `"en-US"` | The root's `xml:lang`. Values are only spelled out in English, so in another language one without its tag is refused. |
| `slowest_rate`, `fastest_rate` | 20, 200 | A rate outside this range is spoken at the nearer end of it. |
| `longest_break` | `10s` | A longer pause is written as several breaks. |
| `group_gap` | `300ms` | The break between two groups of a code or a phone number. It's at least `1ms`, and is written as a pause is. |
| `has_bare_root` | `false` | Writes a plain `<speak>` in place of the standard SSML 1.1 root. |

## Pronunciations
A `Lexicon` is a list of words and how to say them, and you can build one once for many scripts. An entry's `written` form matches a whole word or phrase within one `:text`, and the longest match wins. Case counts unless the entry has `ignores_case: true`.

A match becomes a `<phoneme>` if its entry has an `ipa` and the engine accepts `:phoneme`. Otherwise it becomes a `<sub>` if the engine accepts `:alias`. Failing both, it's replaced by the entry's `spoken` respelling.

## Splits and refusals
A request ends at the last sentence end that fits. If there's none, it ends at a comma or a pause, or failing that between words. Only if no gap between words fits does it part things that touch, such as "-5" or a word and its stop. Sentence ends in text are a guess, so marking a sentence with `:sentence` is the sure way.

With `opening_bytes`, the first request ends at the best place within that size, and the rest are filled to `max_bytes`. So with a bare root and `opening_bytes: 30`, "Welcome. Your order has shipped. It arrives soon." is sent as "Welcome." and then all the rest. Leave room for the tags, since the standard root alone takes 90 bytes.

A typed value, a pause or a listed phrase is never split. If one can't fit in a request of its own, `render` fails with `:too_large` and the size that it needs. [src/problem.stet](src/problem.stet) lists the other refusals, such as a blank code.

## What's proved
The compiler proves these for every script, engine and pronunciation list.
- **Size.** No request is larger than `max_bytes`.
- **Well-formed XML.** Each request is one well-formed `<speak>` element, and escaped text reads back as it was written.
- **Words.** Played in order, the requests have the script's words and what's written for each value and listed phrase, with nothing lost, added or moved. Spaces, periods, commas, breaks and wholly invisible texts aren't words here.
- **Voice and rate.** Whichever request it lands in, each word and value has the voice, `<s>`, rate and emphasis that the script gave it, of those that the engine accepts. Only unlisted punctuation or an "'s" that begins a text may take the style of what it touches. Nested rates are multiplied exactly, and then rounded and held to the engine's range.
- **Codes.** A spelled code names or passes on every visible character, in order, leading zeros included. A tagged one keeps all that counts as a word above. When printable ASCII is spelled, each digit has its English name, and no two characters share a name, apart from a letter's two cases.
- **Groups.** Cutting a code into groups drops only its spaces, dashes and invisible characters. Cutting a phone number keeps its digits and its "+". What's kept is said once and in order, and the gaps add no words.
- **Money.** Dropping an amount's trailing zeros, and dividing it into whole and small units, keep its value and its sign.
- **Splits.** The package cuts a script into units, such as words and values, and ranks each place between two of them. Every unit is sent whole, in exactly one request, and each full request ends at the last of the best-ranked places that fit. None ends at a place that counts as touching if one that counts as between words fits. Splitting only refuses a script if some unit doesn't fit in `max_bytes` alone.
- **The opening size.** A short first request ends at a place that counts as between words, after a unit that counts as spoken. It's the best-ranked such place within the opening size, or else the first one within `max_bytes`. If there's neither, the request ends as any other does.
- **Ordinary scripts.** A script is never refused, however long it is, if all of these hold:
  - `max_bytes` is at least 1000, and no word, listed phrase, value, voice name or language takes more than a quarter of it as it's sent, or has a character that XML forbids.
  - No code or voice name is blank. Codes are printable ASCII, and the engine has their tag or its language is `en` or `en-…`. No other value would be refused by itself.
  - The engine has no `:pause` tag, or all the pauses together would fit in one break.

The main claims are on `render` in [speech.stet](speech.stet), and the others are beside the code that they're about. They're written in the terms of [src/reading.stet](src/reading.stet) (how a request is read), [src/meaning.stet](src/meaning.stet) (what a script asks for), [src/spelling.stet](src/spelling.stet) and [src/ordinary.stet](src/ordinary.stet). No proof relies on a check of the output at run time.

## What's only tested
- **Units and ranks.** The tests check that a value, a pause, a listed phrase or a number in digits is one unit, and so isn't split. They check which places are sentence ends, commas and gaps between words, that they rank in that order, and which units count as spoken.
- **The wording of values.** They check what's written for a number, money, an ordinal, a date or a time, which name each symbol of a code gets, and where a group ends.
- **Punctuation and spaces.** They check that periods, commas and spaces are kept, even inside a value or a tagged code, and which ones are added. They check which punctuation belongs to the piece before it.
- **Pauses.** They check that pauses merge and keep their length and style, and that each pause and marked sentence end leaves a tag or a mark.
- **Pronunciations.** They check which words an entry matches.
- **Tags.** They check that a request has only the tags that the engine accepts, and the attributes of its root.
- **Refusals.** They check which other scripts and values are refused, and that `render` doesn't panic or run forever.

Most of that is tried on generated scripts and engines, with limits small enough to split them, and the requests are read back by a separate XML reader. A 3 MB script takes well under a second. The output hasn't been tried on a real speech engine.

To check all of this yourself, run `stet prove --thorough` and `stet test --thorough --scripts`.

## Known limits
- **Pasted text.** A no-break space after a stop can hide a sentence end or leave a stray period. A blank line is lost if it holds a no-break space, or is spread over two texts. An invisible character before "Dr." makes its period a sentence end.
- **Sentence ends.** An initial outside ASCII and a list's "2." are taken for sentence ends. Tibetan's "།" and the Greek question mark aren't.
- **Added marks.** A German closing quote after a marked sentence leaves a stray period. A pause's mark can land beside a written one, across a space.
- **Splits.** A split can cut a Thai syllable, or part the French " !" from its word.
- **Numbers across pieces.** Pieces are separate words, so "-" and then the number 5 isn't minus five. A number in digits only stays whole within one text.
- **Pronunciations.** They miss "NGINX'S", "l'ACME", "ACME는" and apostrophes other than ' and ’. A listed "1/2" or "911" matches inside a date or a phone number in text.
- **Values.** The phone number "+442079460958" is grouped as "+442-079-460-958", and "(0)" loses its brackets. A spelled code's case isn't said. The money tag doesn't name its decimal point.

## Finer points
Most scripts need none of what follows. [NOTES.md](NOTES.md) has the rules that must always hold, and those that are finer still.

### Money, phone numbers and codes
Each of these is one value, so no request ends inside it, even at a gap between its groups. Here the engine has only the `:pause` tag:

```stet
[
  :text("You owe"), :money("USD", 1250, 2), :text("on account"), :grouped_code("0042", 2),
  :text(". Call"), :phone("555-0100"), :text("."),
]
```
```xml
<speak>You owe twelve dollars and fifty cents on account zero, zero <break time="300ms"/> four, two. Call five, five, five <break time="300ms"/> zero, one, zero, zero.</speak>
```

**Money** is never rounded, and equal amounts give the same output, whatever their places. A currency that isn't three ASCII capitals is refused with `:bad_currency`.
- The tag holds "12.50 USD", or "12 USD" for a whole amount. An amount that needs more than two places is always in words, since an engine may misread it. Outside English, it's refused with `:too_many_places`.
- In words, USD, CAD, AUD and EUR are dollars, Canadian dollars, Australian dollars and euros, with cents. GBP is pounds and pence, and JPY is yen. Any other currency is its code, spelled out. The words use no other tag.
- A zero part is left out, as in "fifty cents". A fraction that isn't a whole number of cents or pence makes the amount a decimal: "three point four five nine dollars", or "twelve point five C, H, F".

**A grouped code** has a group size of one or more. Spaces and dashes of every kind aren't said, and only end a group. A longer run is cut from the left into groups of that size, counting characters as a person sees them. Each group is said as a code is, and what's refused as a code is refused here. So is one such as " - ", with `:no_groups`. Between two groups goes a break of the engine's `group_gap`, or without breaks, an ellipsis.

**A phone number** has at least one digit, 0 to 9, and may have one "+" before the first. Spaces, dashes, periods, slashes and parentheses end a group, and invisible characters are ignored. Anything else, as in "1-800-FLOWERS", is refused with `:bad_phone`. The tag holds the groups, joined by hyphens. Without it, the `:code` tag is enough in any language.

A run of six or more digits is cut into threes from the left, until at most four remain. Before that, a run of eleven that begins with 1 gives that 1 its own group, so "+18005550100" becomes "+1-800-555-0100". This is a guess. Writing the groups yourself, of up to five digits each, is the sure way.

**When a code is spelled out,** every Unicode dash, hyphen or minus sign is "dash", every kind of space is "space", and curly quotes have the names of the straight ones. An invisible character that stands alone is left out. Any other punctuation outside ASCII, such as "•", is refused with `:bad_code`. Other letters, digits and symbols are left for the engine to read.

### Added punctuation
Without `<s>`, a marked sentence gets a period before it and one at its end, where there's no stop or comma already. None is added after an opening quote or bracket before it. Nor is one added at its end if the next text begins with a stop or a comma that stays with the sentence, even after closing quotes or brackets. So the sentence "Ready" and then the text "?" give "Ready?".

Two values in a row get a comma between them. If either is a code, a grouped code or a phone number, they get an ellipsis instead, on every engine, so the codes "12" and "34" are "one, two... three, four". They get neither if a mark of yours parts them, even a hyphen, a bracket or a quote. So `:number(20), :text("-"), :number(1)` may be heard as 21. Put "to" or a `:pause` between them instead.

### Listed words
A no-break space counts as a space, and invisible characters such as a soft hyphen or a byte order mark are ignored, both in the text and in `written`. They're still sent inside a `<sub>` or a `<phoneme>`, and wherever nothing matches.

Where a plain respelling would touch another word or a number, one space goes between them, so that with "&" listed, "AT&T" becomes "AT and T". None is added beside punctuation, before a possessive "'s", or beside a character of a script that's written without spaces.

A mark that's part of a listed word, like the period of "Ave.", is never heard. So at a marked sentence's end or a pause, the word gets the period, comma or ellipsis that any other would, unless it's a plain respelling that ends in punctuation of its own.

In unmarked text, nothing can tell whether that period also ends a sentence, so none is added: "Elm Ave. Then turn left" becomes "Elm Avenue Then turn left". To keep the end, mark the sentence, as in `[:sentence([:text("Go to Elm Ave.")]), :text("Then turn left.")]`, or put a `:pause` after it.

### Where a request ends
The period of "Dr. Lee", "Jan. 5" or "No. 5" isn't taken for a sentence end, but a true end can be hidden, as it is in "done.[1] Then" and by Markdown's stars in "\*\*done.\*\* Then". An ASCII "?", "!", ",", ";" or ":" that touches a character of a script without spaces, on either side, ranks as its full-width form does, so it needs no space after it. Inside a marked sentence, a stop or a blank line that would be taken for a sentence end ranks just below one, so a request only ends there if no sentence end is in reach.

A number in digits of any script is one word, as "12,800", "１２，８００" and "10：30" are. But a number in Chinese characters, or one with plain spaces such as "1 000 000", may still be cut. A `:number` never is.

The opening size never gets a script refused, and never cuts a word or parts it from what it touches, as in "-5" or "Welcome.". But in Chinese, Japanese and Thai, each character counts as a word, so a longer word may be cut. It only uses places after the script's first letter, digit, listed word or value, so it never sends a leading pause, quote or ellipsis alone. If none of those places is within it, the first request runs over to the first of them, and if none is within `max_bytes` either, the setting changes nothing. The size limit by itself may still send a leading pause or mark alone.
