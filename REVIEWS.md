# Reviews
Each review is as it was written. Since then, bugs 1 and 2 of the first and bugs 1 to 3 of the second have been fixed. So have two of the cases for the owner: a first request with nothing to say, and two codes in a row. The other bugs are open.

## 2027-01-08, at 901dc8b
Five bugs were seen, all in the punctuation of ordinary text. Only the first changes the words that are heard.

**Tried,** through a caller that isn't committed. Nothing was heard on a real engine.
- About 170 scripts by hand: the edges of each value, pauses and marked sentences beside punctuation, pronunciations, pasted text, and Japanese, Chinese, Thai and French.
- 90,000 random scripts with odd Unicode, each at a small limit, with an opening size, and unsplit. The opening size changed no refusal. The 70,000 that were accepted were read back by another XML parser. All were well-formed and in size, kept their pause time, and had the same characters and tags all three ways. None panicked.
- 18,000 amounts of dollars, which all read back exactly from their words.
- 33 texts of one mark, accent or character repeated 200,000 times, and the largest pauses and limits. Each took under a second.

Below, the root is bare and is left out. The engine has no tags and a `max_bytes` of 3000, unless the case says otherwise. A "|" parts two requests, and ⟨A0⟩ stands for U+00A0.

### Bugs, worst first
**1. A request ends inside a number that has a full-width comma or colon, so another amount is heard.**
- Input: the text "ご請求額は１２，８００円です。" ("Your bill is 12,800 yen"), with `opening_bytes: 55`.
- Right: the number stays whole, as "12,800" and "３．１４" do. Without an opening size this is one request, and rule 15 of NOTES.md says that the words are the same with one.
- Got: `ご請求額は１２，` | `８００円です。`, which is "Your bill is 12," and "800 yen".
- "会议在10：30开始。" with an opening size of 35 gives `会议在10：` | `30开始。`.
- The size limit does it too, even with a true comma in reach. "はい、ご請求額は１２，８００円です。" with `max_bytes: 60` ends after "１２，", and not after "はい、".

**2. A marked sentence is cut in the middle, though a marked end is in reach.**
- Input: the marked sentences "Thank you." and "Your parcel goes to Apt. 4 on Friday.", with `max_bytes: 60`.
- Right: one request for each. Rule 5 says that a split falls at a sentence end whenever one is in reach, and README.md calls marking the sentence "the sure way".
- Got: `Thank you. Your parcel goes to Apt.` | `4 on Friday.`
- It happens with `<s>` and at real sizes too. Take 2,000 marked sentences, each of "Parcel", a number from 0 up, and "goes to Apt. 4 on Friday, as we agreed.". With the sentence tag, 19 of the 56 requests end in `Apt.</s>`.

**3. A stop or comma that a no-break space follows is parted from its piece, and a marked sentence gets a stray period.**
- Input: the marked sentence "Ready", and the text "?⟨A0⟩Then go."
- Right: `Ready?⟨A0⟩Then go.`, as with a plain space. That's rule 12, and this "?" opens no word.
- Got: `Ready. ?⟨A0⟩Then go.` Likewise, ",⟨A0⟩she said" gives `Ready. ,⟨A0⟩she said`.
- "Your code is", the code "42" and ".⟨A0⟩Thank you." give `Your code is four, two .⟨A0⟩Thank you.` An engine may read that lone period as "dot", right after the code.

**4. A no-break space between two sentences hides the end of the first.**
- Input: the text "Welcome.⟨A0⟩Your order has shipped.", with `max_bytes: 40`.
- Right: the first request ends with "Welcome.", as it does with a plain space. NOTES.md says that no-break spaces "that touch a stop don't hide it".
- Got: `Welcome.⟨A0⟩Your order has` | `shipped.`

**5. An invisible character before "Dr." or "Jan." makes its period a sentence end.**
- Input: the text "⟨FEFF⟩Dr. Lee is here, and he is waiting.", as read from a file with a byte order mark, with `opening_bytes: 45`.
- Right: the first request ends at "here,", as it does without the mark. README.md says that the period of "Dr. Lee" or "Jan. 5" isn't taken for a sentence end.
- Got: `⟨FEFF⟩Dr.` | `Lee is here, and he is waiting.`
- "Hi. It comes on ⟨200E⟩Jan. 5 at noon." with `max_bytes: 46` ends after "Jan.", and not after "Hi.".

### For the owner to decide
These follow a written rule, or no rule covers them, but each could hurt a listener.
- **The opening size cuts real words in Thai and Japanese, even inside a syllable,** since each character counts as a word. "ยินดีต้อนรับเข้าสู่บริการ" at 54 gives `ยินดีต้อนรับเ` | `ข้าสู่บริการ`, which parts a vowel from its consonant. "三千五百円です。" (3,500 yen) at 21 gives `三千` | `五百円です。`. That sits badly with rule 15. Should it run on to a space or a mark?
- **The first request may have nothing to say,** so the listener waits for a full one after all. At an opening size of 45, "⟨FEFF⟩", a blank line and "It was a bright, cold day in April." begin with a request of only ⟨FEFF⟩. An opening quote before that sentence, when it's marked, is sent alone too, and so can a first pause be.
- **Any plain space is a place to split.** At an opening size of 23, "Il y a 1 000 000 de gens" gives `Il y a 1` | `000 000 de gens`, and "Bonjour ! Votre commande est prête." gives `Bonjour` | `! Votre commande est prête.`
- **A sign or a contraction in another piece is a separate word.** "The balance is -" and the number 5 give `The balance is - five`, where the minus may go unheard. An emphasized "You" and then "'re next." are sent as "You 're next.". Only "'s" stays with its word.
- **Two spelled codes in a row sound like one.** The codes "12" and "34" give `one, two, three, four`, just as "1234" does, even with a pause of 400 ms between them. Two phone numbers in a row are parted by a comma, which is less than the gap inside each.
- **A value beside a number in text gets no comma.** "Room 20" and the number 1 give `Room 20 one`.
- **A spelled code's case isn't said.** "aB" and "Ab" both give `A, B`, which matters for a password.
- **The optional 0 of a phone number loses its brackets.** The phone tag holds "+44 (0)20 7946 0958" as `+44-0-20-7946-0958`, which isn't the number to dial.
- **Some invisible fields aren't refused as blank.** With the code tag, the code "⟨200E⟩" is sent, though "⟨200B⟩" is refused. A respelling of "⟨AD⟩" is accepted, and silences its word.

## 2027-01-08, a second review, at f1f72ce
Eight more bugs were seen. The first two change a number that's heard, and the third can. The code is as it was in the review above, so its five are still open.

**Tried,** where that review didn't look, through a program that adds the package as README.md says. It isn't committed, and nothing was heard on a real engine.
- About 130 scripts by hand: other languages' digits, quotes, initials and stops, pauses beside marks, text that resembles a listed word, and SSML inside a text. README.md's first example prints what it shows.
- Every second of the day, a date in every year from 0 to 9999, 20,000 ordinals and 20,000 decimals. All read back exactly from their words.
- 30,000 pronunciation lists with overlapping phrases and ties of case, which all matched as a separate model did. In 36,000 more texts, invisible characters and no-break spaces never changed the number of matches.
- 9,000 values and pauses that were too large. Each fit in the size that its refusal named, and not in a byte less.
- 144,000 characters of Unicode, each beside values, pauses and listed words at a small limit. All gave well-formed requests that were in size.
- A list of 400,000 pronunciations, 3 MB of text at limits from 30 bytes to 30 MB, and pieces nested 10,000 deep. Each took under a second. At 100,000 deep, rates took 6 s and sentences 19 s.

The cases are written as they are above.

### Bugs, worst first
**1. In Japanese, the size limit parts a minus from its number when it needn't.**
- Input: the text "明日の最低気温は-5度です。" ("Tomorrow's low is -5 degrees"), with `max_bytes: 40`.
- Right: `明日の最低気温は` | `-5度です。`, as an opening size of 40 gives. README.md says that with no stop or comma in reach, a request ends between words. NOTES.md says that the size limit parts "-5" "when it must".
- Got: `明日の最低気温は-` | `5度です。`, which says "5 degrees". At 50, the second request is a lone `。`.
- An opening size can bring it about, against rule 15. "明日の東京の朝の最低気温は-5度です。" with `max_bytes: 46` keeps "-5" whole. Add `opening_bytes: 25`, and it gives `明日の` | `東京の朝の最低気温は-` | `5度です。`.

**2. A number in Thai or Burmese digits is cut in two.**
- Input: the text "ราคา๑๒๘๐๐บาท" ("The price is 12800 baht"), with `opening_bytes: 33`.
- Right: `ราคา` | `๑๒๘๐๐บาท`, as with "12800". That's rule 15, and NOTES.md says that in a script without spaces, "a number … stays with the character after it".
- Got: `ราคา๑๒` | `๘๐๐บาท`, which is "The price is 12" and "800 baht". `max_bytes: 35` does the same.
- The Burmese "၁၂၈၀၀ ကျပ်" with an opening size of 21 gives `၁၂` | `၈၀၀ ကျပ်`.

**3. An ASCII "?", "!" or "," between Chinese or Japanese characters isn't taken for a stop or a comma.** Text has these if it's typed so, or has been normalized to NFKC.
- Input: the text "本当ですか?三千五百円です。" ("Really? It's 3,500 yen"), with `max_bytes: 40`.
- Right: `本当ですか?` | `三千五百円です。`, as with "？". That's rule 5.
- Got: `本当ですか?三千五` | `百円です。`, whose second request says "It's 100 yen".
- It happens at real sizes too. Take "您的订单已经发货,明天的气温是-5度!您需要支付三千五百元吗?" 2,000 times in one text. 51 of its 56 requests end inside a sentence. With full-width marks, none does.

**4. A German closing quote that begins a text is parted from its piece, and a marked sentence gets a stray period.**
- Input: the marked sentence `„Geh`, and the text `“, sagte er.`
- Right: `„Geh“, sagte er.`, as English quotes give `“Go”, he said.` That's rule 12, and README.md says that punctuation at the start of a text stays with the piece before it.
- Got: `„Geh. “, sagte er.` It's the same with `»Geh` and `«, sagte er.`
- The text `»` and the marked sentence "Geh" give `». Geh.`, though README.md says that no period is added after an opening quote.

**5. The period of an initial outside ASCII is taken for a full sentence end.**
- Input: the text "Hi. We read É. Zola at school.", with `max_bytes: 44`.
- Right: `Hi.` | `We read É. Zola at school.`, as with "E. Zola". NOTES.md ranks the period after an initial below a sentence end.
- Got: `Hi. We read É.` | `Zola at school.`
- Take "Этот роман написал А. С. Пушкин в Москве. " 2,000 times in one text. 25 of its 50 requests end inside the name. With Latin initials, none does.

**6. A blank line that holds a no-break space is lost, so a heading runs into its paragraph.** A web page's empty paragraph is often pasted so.
- Input: the text "Title\n⟨A0⟩\nBody text."
- Right: a blank line after "Title", which ends a sentence. It's kept if the line holds a plain space, or if "\n⟨A0⟩\n" is a text of its own.
- Got: `Title ⟨A0⟩ Body text.`, with no line break at all. It's no longer a sentence end for splits, either.

**7. An entry that ignores case misses a possessive in capitals.**
- Input: the text "NGINX'S LOG", with "nginx" listed as "engine x" and `ignores_case: true`.
- Right: `engine x'S LOG`. NOTES.md says that an entry also matches before a possessive, and "NGINX's" does match.
- Got: `NGINX'S LOG`

**8. Without `<break>`, a pause adds its mark right next to one that was written.**
- Input: the text "Ready " with its space, a pause of 200 ms, and the text ", she said".
- Right: one comma. NOTES.md says "Nothing is added next to a stop or a comma that I wrote".
- Got: `Ready, , she said`
- "Bonjour", that pause and " ! Ça va" give `Bonjour, ! Ça va`. "Wait", a pause of 1 s and "...and then" give `Wait... ...and then`.

### For the owner to decide
- **A listed word matches inside a date, a phone number or a hyphenated word.** With "1/2", "911" and "re" listed, "1/2/2027" gives `one half/2027`, "555-911-0100" gives `555-nine one one-0100`, and "re-enter" gives `regarding-enter`.
- **A listed word is missed after a French elision, or before a Korean particle.** "ACME" isn't found in "l'ACME", "d’ACME" or "ACME는". Nor is "O'Dea" found in "OʼDea" or "O‘Dea", though NOTES.md says "whichever way" an apostrophe is typed.
- **The guess at a phone number's groups makes up a country code.** The tag holds "+442079460958" as `+442-079-460-958`, and "+33612345678" as `+336-123-456-78`. That unspaced form is how numbers are usually stored.
- **The money tag doesn't name its decimal point, as the number tag does.** In de-DE, where a period parts thousands, 12.50 gets `format="."` as a decimal, but is a bare `12.50 EUR` as money.
- **A pause before a stop leaves the stop by itself.** The code "42", a pause of 500 ms and "." give `four, two <break time="500ms"/>.`, where an engine may say "dot". A last pause can also be a request of its own, with nothing to say.
- **A list's number is taken for a sentence.** "Steps:\n1. Open the box.\n2. Take it out." with `max_bytes: 45` gives `Steps: 1. Open the box. 2.` | `Take it out.`
- **A blank line that's spread over two texts is lost.** A file that's passed a line at a time, as "Title\n", "\n" and "Body text.", gives `Title Body text.`
- **Tibetan's "།" and the Greek question mark ⟨37E⟩ aren't stops,** though NOTES.md says "the stops of every script". A marked sentence that ends in one gets a period too.
