# Notes

Where a rule says more than the package does today, it names the [known limits](README.md#known-limits) that fall short of it.

## Rules that must always hold
1. Every request is well-formed XML with only the tags that my engine accepts, whatever is in my text.
2. No request is over my size limit.
3. Splitting never loses, repeats or reorders anything. With or without an opening size, a listener hears the same words, each in the voice and rate that I gave it, and the same scripts are refused. (See the limit on splits.)
4. A split never falls inside a typed value, even at a gap between its groups. Nor does one fall inside a number in digits, or after its minus sign, while a gap between words is in reach. (See the limit on numbers across pieces.)
5. A split falls at a sentence end whenever one is in reach, and never at a guessed place inside a marked sentence while a marked end is. For the first request, in reach means within the opening size, if I gave one, and after the first letter, digit, listed word or value. (See the limits on pasted text and sentence ends.)
6. The opening size never leaves the first request with nothing to say.
7. A code is spoken character by character, leading zeros included, and a spelled one never passes on punctuation or a space unnamed. Apart from separators and invisible characters, all of a phone number or a grouped code is said too, once and in order.
8. An amount of money is said exactly, with its sign, and is never rounded.
9. Neighboring pauses become one, and none of their time is lost.
10. A sentence end that I marked, or a pause between two things that are said, always leaves a tag or a mark that the engine acts on. A sentence's start needs none after an opening quote or bracket. A long pause never shrinks to a comma that I didn't write.
11. A marked sentence that my own stop or comma ends gets no added period. (See the limits on pasted text and added marks.)
12. A respelling never merges with the word next to it.
13. Invisible characters and no-break spaces never change which pronunciations match.

## Other rules
Neither SPEC.md nor README.md gives these.

### Text and style
- A script with no words, values or pauses gives no requests.
- A marked sentence with no word, mark, value or pause in it ends no sentence. On every engine, the requests are as if it weren't there. A pause of no length counts as none.
- Whitespace shrinks to one space, or to a blank line, which ends a sentence. A no-break space is kept, but a text that has only spaces and invisible characters counts as whitespace. (See the limit on pasted text.)
- A character that XML forbids counts as a space in text. In a voice's name, a pronunciation or the language, it's refused if it would be written. A tab or a line break in one of those is sent as it is, though in an attribute an XML parser reads it as a space.
- Punctuation or an "'s" that begins a text takes the style of the word, value or break that it touches. After a space, or at the start of a `:sentence`, it keeps its own. So does a mark that opens a word, as in ".NET", which a wide mark such as "。" never does.
- A change of voice inside a `:sentence` starts a new `<s>`, since `<voice>` is always outermost.
- A rate is rounded to a whole percent, with halves going up. It carries on through a change of voice.

### Values
- Values are spelled out in the American style.
- A time's milliseconds aren't spoken. When times are spelled out, 12:00 is "noon" and 0:00 is "midnight".
- A code that has an ASCII control character is refused. A tab or an ASCII line break is one, so it's refused in a grouped code or a phone number too, and doesn't end a group.
- When a code is spelled out, its ASCII symbols are named, and it's blank if it has only spaces and invisible characters.
- A mark in a spelled code is named, and a space or a dash ends a group, even if an accent is attached to it. The accent is then passed on as a character by itself. An invisible character that modifies a letter, a digit or a symbol stays with it.
- A phone number's "+" joins its first digits even if a separator comes between them, as in "+ 49". It doesn't count toward the length of their run.
- Outside English, money that needs more than two places is refused for its places, whether or not the engine has the money tag, since the tag wouldn't help.

### Pauses and added marks
- Pauses are neighbors if nothing is said between them. The merged pause has the style of the first. It's rounded up to a millisecond, as a gap between groups is.
- Without `<break>`, a merged pause under half a second is a comma, and any other is an ellipsis. Between two values, that mark takes their comma's place, but if either is a code, a grouped code or a phone number, they get one ellipsis whatever the pause.
- A pause's mark isn't added next to a stop or a comma that I wrote, next to a marked sentence's period, or at either end of the script. A closing bracket, a closing quote or an "'s" doesn't count as punctuation, and the pause's mark comes after one that touches its word. (See the limit on added marks.)
- A stop or a comma ends a marked sentence even if pauses, or several texts of closing quotes and brackets, come first. It doesn't if it's listed, follows a space or an "'s", or opens a word, as in ".NET". A semicolon, a colon and an em dash count as commas. Marks that I wrote are all kept. (See the limits on pasted text and added marks.)
- A straight quote opens if it's sent after a space, even a no-break one, or begins the script. A quote such as “ or « also opens after another opening mark, or after a character of a script without spaces. Anywhere else it closes, as in German. A listed quote or bracket is a word, and opens nothing.

### Words
- In scripts that are written without spaces, each character but a digit counts as a word, for splits and for pronunciations. There's a gap between words after it, which ranks below a space, though not before a stop, a comma, a closing mark or an invisible character that touches it. A number or a Latin word stays with the character after it, as in "3月".
- A run of digits of any script is one word, for splits and for pronunciations, with any period, comma or colon, ASCII or full-width, that's between two digits of one text. It's part of a Latin word that it touches, as in "MP3".

### Splits
- Sentence ends in text are guessed from punctuation, with the stops of every script in Unicode. A period after a title such as "Dr" isn't one. An ellipsis, a period after an initial or a common abbreviation, and a stop before a lowercase word rank between a sentence end and a comma. The titles and abbreviations are English. Quotes, closing brackets, no-break spaces and invisible characters that touch a stop don't hide it. A dash that stands alone after a stop ends the request with it. (See the limits on pasted text and sentence ends.)
- The period after Jan, Feb, Mar, Apr, Jun, Jul, Aug, Sep, Sept, Oct, Nov, Dec or No, with just those capitals, ranks as a gap between words if a digit or a typed value is said next. That holds inside a marked sentence and for a listed word too, but not across a marked sentence's end, a blank line, a quote or a bracket.
- Whether an ASCII mark touches a script without spaces goes by what I wrote, and not by a respelling. Accents and invisible characters between the two don't count, but a quote, a bracket or a no-break space parts them. So the comma of "《红楼梦》,《西游记》" doesn't rank as a full-width one, and that text is split between words.
- The ellipsis between two values ranks as a comma.
- A word that fits in no request is split between its characters, and a character that fits in none is split from its marks. A mark that fits in no request with its word or value goes in the next one, as in "seven" and then "... go".
- The opening size changes nothing if it's no less than the size limit. It doesn't part words at a no-break space.
- For the opening size, "½", "Ⅳ", an emoji and an invisible letter such as the Hangul filler aren't something to say, so the first request runs on to the next word.

### Pronunciations
- A pronunciation also matches before a possessive "'s", and whichever way its accents and apostrophes are typed. An entry with the exact case beats one that ignores case. (See the limit on pronunciations.)
- Invisible characters are those that Unicode calls default ignorable. An emoji's joiner is one, so a listed emoji also matches as a part of a joined one. Those in or touching a listed word belong to it, so a plain respelling replaces them too.
- A listed word that's only a mark, such as "?", counts as a word: it has its own style, and a pause's mark goes before it.
- Whether a respelling needs a space goes by the characters that are sent. So none is added beside punctuation that the respelling itself begins or ends with, or beside an unlisted symbol such as "+". A request may end at an added space, as at any other.

### Refusals
- A refusal's message is true, and quotes none of the script, since a code may be a secret.
- A value that's too large is refused with the size that all of it needs, gaps included, or with the largest Int if it needs more.
- A list is refused if an entry has a blank field, or contradicts an earlier one. An entry's written form is compared as a text is, so it's blank if it has only spaces and invisible characters, and two that differ only in those may contradict each other.
