# speech

A Stet package that builds SSML, the XML used for speech, from typed pieces such as codes, dates and pauses. You say which tags your engine accepts and how large a request may be. It spells out what the engine can't read, and returns requests to play in order.

Add it to a program with `stet add PATH/TO/THIS/FOLDER local/speech`.

```stet
import local/speech { Engine, Lexicon, Piece, Pronunciation }

fn main() {
  script: List<Piece> = [
    :voice("Joanna", [
      :text("Your ACME order has"), :number(42), :text("items."),
      :pause(200ms), :pause(300ms),
      :rate(80, [:text("Your code is"), :code("0042"), :text(".")]),
    ]),
  ]

  engine = Engine { tags: [:voice, :rate, :pause], max_bytes: 130, has_bare_root: true }
  lexicon = Lexicon([Pronunciation { written: "ACME", spoken: "ack me" }])
  for request in speech.render(script, engine, lexicon) { Console.print(request) }
}
```
```xml
<speak><voice name="Joanna">Your ack me order has forty-two items. <break time="500ms"/></voice></speak>
<speak><voice name="Joanna"><prosody rate="80%">Your code is zero, zero, four, two.</prosody></voice></speak>
```

[demo/main.stet](demo/main.stet) sends one message to two very different engines.

## Pieces
Pieces are separate words, so they need no spaces around them. Punctuation at the start of a text stays with the piece before it.

| Piece | Engine's tag | With the tag | Without it |
|-|-|-|-|
| `:text("…")` | | escaped text | |
| `:code("007B")` | `:code` | `<say-as interpret-as="characters">` | zero, zero, seven, B |
| `:grouped_code("00429", 3)` | `:code` | the same for each group | zero, zero, four... two, nine |
| `:phone("555-0100")` | `:phone` | `<say-as interpret-as="telephone">` | its groups, as a grouped code's are said |
| `:number(42)` | `:number` | `<say-as interpret-as="cardinal">` | forty-two |
| `:decimal(250, 2)`, or `speech.decimal(price)` for a Decimal | `:number` | the same | two point five zero |
| `:money("USD", 1250, 2)`, or `speech.money("USD", price)` for a Decimal | `:money` | `<say-as interpret-as="currency">` | twelve dollars and fifty cents |
| `:ordinal(22)` | `:ordinal` | `<say-as interpret-as="ordinal">` | twenty-second |
| `:date(day)` | `:date` | `<say-as interpret-as="date">` | January seventh, twenty twenty-seven |
| `:time(time_of_day)` | `:time` | `<say-as interpret-as="time">` | three oh five PM |
| `:pause(500ms)` | `:pause` | `<break>` | a comma or an ellipsis |
| `:sentence([…])` | `:sentence` | `<s>` | a period |
| `:voice("Joanna", […])` | `:voice` | `<voice>` | just the words |
| `:rate(80, […])` | `:rate` | `<prosody rate>` | just the words |
| `:emphasis(:strong, […])`, or `:moderate` or `:reduced` | `:emphasis` | `<emphasis>` | just the words |

Neighboring pauses add up. Nested rates multiply, so 50% inside 150% is written as one rate of 75%. The innermost voice and emphasis win.

Without `<s>`, a marked sentence gets a period before it and one at its end, where there's no stop or comma already. None is added after an opening quote or bracket before it. Nor is one added at its end if the next text begins with a stop or a comma that stays with the sentence, even after closing quotes or brackets. So the sentence "Ready" and then the text "?" give "Ready?".

When a code is spelled out, every Unicode dash, hyphen or minus sign is "dash", every kind of space is "space", and curly quotes have the names of the straight ones. An invisible character that stands alone is left out. Any other punctuation outside ASCII, such as "•", is refused with `:bad_code`. Other letters, digits and symbols are left for the engine to read.

Two values in a row get a comma between them. If either is a code, a grouped code or a phone number, they get an ellipsis instead, on every engine, so the codes "12" and "34" are "one, two... three, four". They get neither if a mark of yours parts them, even a hyphen, a bracket or a quote. So `:number(20), :text("-"), :number(1)` may be heard as 21. Put "to" or a `:pause` between them instead.

## Money, phone numbers and long codes
Each of these is one value, so no request ends inside it, even at a gap between its groups. Here the engine has only the `:pause` tag:

```stet
[
  :text("You owe"), :money("USD", 1250, 2), :text("on account"), :grouped_code("0042", 2),
  :text(". Call"), :phone("555-0100"), :text("."),
]
```
```xml
<speak>You owe twelve dollars and fifty cents on account zero, zero <break time="300ms"/> four, two. Call five, five, five <break time="300ms"/> zero, one, zero, zero.</speak>
```

**Money** is never rounded, and equal amounts give the same output, whatever their places. A currency that isn't three ASCII capitals is refused with `:bad_currency`.
- The tag holds "12.50 USD", or "12 USD" for a whole amount. An amount that needs more than two places is always in words, since an engine may misread it. Outside English, it's refused with `:too_many_places`.
- In words, USD, CAD, AUD and EUR are dollars, Canadian dollars, Australian dollars and euros, with cents. GBP is pounds and pence, and JPY is yen. Any other currency is its code, spelled out. The words use no other tag.
- A zero part is left out, as in "fifty cents". A fraction that isn't a whole number of cents or pence makes the amount a decimal: "three point four five nine dollars", or "twelve point five C, H, F".

**A grouped code** has a group size of one or more. Spaces and dashes of every kind aren't said, and only end a group. A longer run is cut from the left into groups of that size, counting characters as a person sees them. Each group is said as a code is, and what's refused as a code is refused here. So is one such as " - ", with `:no_groups`. Between two groups goes a break of the engine's `group_gap`, or without breaks, an ellipsis.

**A phone number** has at least one digit, 0 to 9, and may have one "+" before the first. Spaces, dashes, periods, slashes and parentheses end a group, and invisible characters are ignored. Anything else, as in "1-800-FLOWERS", is refused with `:bad_phone`. The tag holds the groups, joined by hyphens. Without it, the `:code` tag is enough in any language.

A run of six or more digits is cut into threes from the left, until at most four remain. Before that, a run of eleven that begins with 1 gives that 1 its own group, so "+18005550100" becomes "+1-800-555-0100". This is a guess. Writing the groups yourself, of up to five digits each, is the sure way.

## Engines
| Field | Default | Meaning |
|-|-|-|
| `tags` | | What the engine accepts. `speech.Tag.all` is everything. |
| `max_bytes` | | The size of the largest request, in bytes of UTF-8, tags included. |
| `opening_bytes` | none | The opening size: a smaller size for the first request, of one byte or more, counted as `max_bytes` is. Set it when a listener is waiting for a long script to start, since they hear nothing until the engine has finished that request. |
| `language` | `"en-US"` | The root's `xml:lang`. Values are only spelled out in English, so other languages need their tags. |
| `slowest_rate`, `fastest_rate` | 20, 200 | A rate outside this range is spoken at the nearer end of it. |
| `longest_break` | `10s` | A longer pause is written as several breaks. |
| `group_gap` | `300ms` | The break between two groups of a code or a phone number. It's at least `1ms`, and is written as a pause is. |
| `has_bare_root` | `false` | Writes a plain `<speak>` in place of the standard SSML 1.1 root. |

## Pronunciations
The lexicon is optional, and can be built once for many scripts. An entry matches a whole word or phrase within one `:text`, and the longest match wins. Case counts unless the entry has `ignores_case: true`. A no-break space counts as a space, and invisible characters such as a soft hyphen or a byte order mark are ignored, both in the text and in `written`. They're still sent inside a `<sub>` or a `<phoneme>`, and wherever nothing matches. A match becomes a `<phoneme>` if it has an `ipa` and the engine accepts `:phoneme`, or else a `<sub>` if it accepts `:alias`, or else its `spoken` respelling.

Where a plain respelling would touch another word or a number, one space goes between them, so that with "&" listed, "AT&T" becomes "AT and T". None is added beside punctuation, before a possessive "'s", or beside a character of a script that's written without spaces.

A mark that's part of a listed word, like the period of "Ave.", is never heard. So at a marked sentence's end or a pause, the word gets the period, comma or ellipsis that any other would, unless it's a plain respelling that ends in punctuation of its own.

In unmarked text, nothing can tell whether that period also ends a sentence, so none is added: "Elm Ave. Then turn left" becomes "Elm Avenue Then turn left". To keep the end, mark the sentence, as in `[:sentence([:text("Go to Elm Ave.")]), :text("Then turn left.")]`, or put a `:pause` after it.

## Splits and refusals
A request ends at the last sentence end that fits. If there's none, it ends at a comma or a pause, or failing that between words. Only if no gap between words fits does it part things that touch, such as "-5" or a word and its stop. A typed value, a pause or a listed phrase is never split, so if one can't fit in a request of its own, `render` fails with `:too_large` and the size that it needs. [src/problem.stet](src/problem.stet) lists the other refusals, such as a blank code, and [NOTES.md](NOTES.md) has the finer rules.

With `opening_bytes`, the first request ends at the best place within that size, and the rest are filled to `max_bytes`. So with a bare root and `opening_bytes: 30`, "Welcome. Your order has shipped. It arrives soon." is sent as "Welcome." and then all the rest. The setting never gets a script refused, and never cuts a word or parts it from what it touches, as in "-5" or "Welcome.". But in Chinese, Japanese and Thai, each character counts as a word, so a longer word may be cut. It only uses places after the script's first letter, digit, listed word or value, so it never sends a leading pause, quote or ellipsis alone. If none of those places is within it, the first request runs over to the first of them, and if none is within `max_bytes` either, the setting changes nothing. Leave room for the tags: the standard root alone takes 90 bytes.

A number in digits of any script is one word, as "12,800", "１２，８００" and "10：30" are. But a number in Chinese characters, or one with plain spaces such as "1 000 000", may still be cut. A `:number` never is.

Sentence ends in text are a guess. The period of "Dr. Lee", "Jan. 5" or "No. 5" isn't taken for one, but a true end can be hidden, as it is in "done.[1] Then" and by Markdown's stars in "\*\*done.\*\* Then". An ASCII "?", "!", ",", ";" or ":" that touches a character of a script without spaces, on either side, ranks as its full-width form does, so it needs no space after it. Marking the sentence with `:sentence` is the sure way. Inside a marked sentence, a stop or a blank line that would be taken for a sentence end ranks just below one, so a request only ends there if no sentence end is in reach.

## Known limits
- **Pasted text.** A no-break space after a stop can hide a sentence end or leave a stray period. A blank line is lost if it holds a no-break space, or is spread over two texts. An invisible character before "Dr." makes its period a sentence end.
- **Sentence ends.** An initial outside ASCII and a list's "2." are taken for sentence ends. Tibetan's "།" and the Greek question mark aren't.
- **Added marks.** A German closing quote after a marked sentence leaves a stray period. A pause's mark can land beside a written one, across a space.
- **Splits.** A split can cut a Thai syllable, or part the French " !" from its word.
- **Numbers across pieces.** Pieces are separate words, so "-" and then the number 5 isn't minus five. A number in digits only stays whole within one text.
- **Pronunciations.** They miss "NGINX'S", "l'ACME", "ACME는" and apostrophes other than ' and ’. A listed "1/2" or "911" matches inside a date or a phone number in text.
- **Values.** The phone number "+442079460958" is grouped as "+442-079-460-958", and "(0)" loses its brackets. A spelled code's case isn't said. The money tag doesn't name its decimal point.

## What's proved and what's tested
These are proved of the text that `render` returns, for any script, engine and pronunciation list:
- **Size.** No request is larger than `max_bytes`.
- **Well-formed XML.** Each request is one `<speak>` element. Its tags are well written and closed in order, each `&` begins an entity, and it has no character that XML forbids. Undoing the entities in escaped text gives back what was written.
- **Words.** Played in order, the requests have the script's words and what's written for each value and listed phrase, with nothing lost, added or moved. What is written for a number, money, an ordinal, a date or a time is only tested, and so is which words a listed phrase replaces. The proof also leaves out whitespace, periods, commas and breaks, since the package adds or merges those, and any text that has only invisible characters.
- **Voice and rate.** In whichever request it lands, each word and value is inside just the voice, `<s>`, rate and emphasis that the script gave it, of those that the engine accepts. The rate is the exact product of the rates around it, rounded and held to the engine's range. Unlisted punctuation or an "'s" that begins a text may take the style of what it touches instead. That nothing else is taken for such punctuation is only tested.
- **Codes.** A tagged code has all of its characters, except that its periods, commas and spaces are only tested. A spelled code of printable ASCII has a name for each character, in order, leading zeros included. Each digit has its English name, and no two characters share a name, apart from a letter's two cases. Any other code is spelled in order too, and only invisible characters are left out of it.
- **Groups.** Apart from spaces, dashes and invisible characters, a grouped code's groups have all of its characters, once and in order, and each group is written as a code is. A phone number's groups likewise have all of its digits and its "+", and are written as codes or joined by hyphens in the phone tag. The gaps add no words.
- **Splits.** A script is cut into units (words, marks, values and pauses), and each place between two units gets a rank. Every unit is sent whole, in exactly one request. Apart from a short first one, a request ends at the best-ranked place that fits, and at the later of two that tie. No request ends at a place that counts as touching if one that counts as between words fits. Splitting only refuses a script if some unit doesn't fit alone in `max_bytes`, whatever the opening size. The cutting and the ranking are only tested, so it isn't proved that a value is never split, or that a sentence end beats a comma or a space.
- **The opening size.** If it's less than `max_bytes`, the first request ends at the best-ranked place within it that's between words and after a unit that counts as spoken. If there's no such place, it ends at the first one that fits in `max_bytes`, or failing that, as any other request does. That just the values, the listed words and the words with a letter or a digit count as spoken is only tested.
- **Ordinary scripts aren't refused,** however long they are. That's proved where all of these hold:
  - `max_bytes` is at least 1000, and no word, listed phrase, value, voice name or language takes more than a quarter of it, or has a character that XML forbids. Each is measured as it's sent, so a value counts with its tag or spelled out.
  - No code or voice name is blank. Codes are printable ASCII, and the engine has their tag or its language is `en` or `en-…`. No other value, such as a phone number or a grouped code, would be refused by itself. Which of those are refused is only tested.
  - The engine has no `:pause` tag, or all the pauses together would fit in one break.

Of money, it's proved that dropping an amount's trailing zeros, and dividing it into whole and small units, keep its value and its sign. Writing those as words or digits is only tested.

The claims are on `render` in [speech.stet](speech.stet), and in [src/splitter.stet](src/splitter.stet), [src/values.stet](src/values.stet), [src/groups.stet](src/groups.stet) and [src/money.stet](src/money.stet). Their terms are in [src/reading.stet](src/reading.stet) and [src/grammar.stet](src/grammar.stet) (how a request is read), [src/meaning.stet](src/meaning.stet) (what a script asks for), [src/spelling.stet](src/spelling.stet) and [src/ordinary.stet](src/ordinary.stet). The lemmas are in src/proofs/. No proof relies on a check of the output at run time.

The proofs stop short of these, which are only tested:
- That a value with its gaps, a pause or a listed phrase is one unit, and so is never split.
- Which places count as a sentence end, a stop inside a marked sentence, a comma or a gap between words, and that they rank in that order. That includes ASCII marks in a script without spaces.
- That a number in digits is one word, and that its minus sign counts as touching it. The first is tried in the digits of every script in Unicode.
- That an opening size cuts no word in a language that's written with spaces, and changes no period, comma, break or refusal.
- Finding listed phrases and where they end, and that invisible characters and no-break spaces never change which are found.
- Telling which punctuation belongs to the piece before it, and where spaces go.
- What's written for a number, money, an ordinal, a date or a time, in words or in its tag, and when it's refused. Drawn amounts of money are read back from what's said.
- Where a group ends, which characters are spaces and dashes, how a gap is written, and which phone numbers and grouped codes are refused.
- Which name each symbol in a code gets, and that punctuation or a space outside ASCII is named or refused, and never passed on. That's tried on every such character in Unicode.
- That periods, commas and spaces are kept and no stray one is added, even inside a value. That includes a decimal's point, the commas between a spelled code's names, the comma or ellipsis between two values, and that a marked sentence gets no period if your own stop or comma ends it.
- Merging pauses, their lengths and styles, that each pause and marked sentence end leaves a tag or a mark, and that an empty sentence leaves nothing.
- That a request has only the tags that the engine accepts, and the attributes of its root.
- Which other scripts are accepted, and that `render` never panics or runs forever.

Most of that is tried on generated scripts and engines, with limits small enough to split them, and the requests are read back by a separate XML reader. A 3 MB script takes well under a second. The output hasn't been tried on a real speech engine.
