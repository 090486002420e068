# Reviews

## 2027-01-08, at 901dc8b
Five bugs were seen, all in the punctuation of ordinary text. Only the first changes the words that are heard.

**Tried,** through a caller that isn't committed. Nothing was heard on a real engine.
- About 170 scripts by hand: the edges of each value, pauses and marked sentences beside punctuation, pronunciations, pasted text, and Japanese, Chinese, Thai and French.
- 90,000 random scripts with odd Unicode, each at a small limit, with an opening size, and unsplit. The opening size changed no refusal. The 70,000 that were accepted were read back by another XML parser. All were well-formed and in size, kept their pause time, and had the same characters and tags all three ways. None panicked.
- 18,000 amounts of dollars, which all read back exactly from their words.
- 33 texts of one mark, accent or character repeated 200,000 times, and the largest pauses and limits. Each took under a second.

Below, the root is bare and is left out. The engine has no tags and a `max_bytes` of 3000, unless the case says otherwise. A "|" parts two requests, and ⟨A0⟩ stands for U+00A0.

### Bugs, worst first
**1. A request ends inside a number that has a full-width comma or colon, so another amount is heard.**
- Input: the text "ご請求額は１２，８００円です。" ("Your bill is 12,800 yen"), with `opening_bytes: 55`.
- Right: the number stays whole, as "12,800" and "３．１４" do. Without an opening size this is one request, and rule 15 of NOTES.md says that the words are the same with one.
- Got: `ご請求額は１２，` | `８００円です。`, which is "Your bill is 12," and "800 yen".
- "会议在10：30开始。" with an opening size of 35 gives `会议在10：` | `30开始。`.
- The size limit does it too, even with a true comma in reach. "はい、ご請求額は１２，８００円です。" with `max_bytes: 60` ends after "１２，", and not after "はい、".

**2. A marked sentence is cut in the middle, though a marked end is in reach.**
- Input: the marked sentences "Thank you." and "Your parcel goes to Apt. 4 on Friday.", with `max_bytes: 60`.
- Right: one request for each. Rule 5 says that a split falls at a sentence end whenever one is in reach, and README.md calls marking the sentence "the sure way".
- Got: `Thank you. Your parcel goes to Apt.` | `4 on Friday.`
- It happens with `<s>` and at real sizes too. Take 2,000 marked sentences, each of "Parcel", a number from 0 up, and "goes to Apt. 4 on Friday, as we agreed.". With the sentence tag, 19 of the 56 requests end in `Apt.</s>`.

**3. A stop or comma that a no-break space follows is parted from its piece, and a marked sentence gets a stray period.**
- Input: the marked sentence "Ready", and the text "?⟨A0⟩Then go."
- Right: `Ready?⟨A0⟩Then go.`, as with a plain space. That's rule 12, and this "?" opens no word.
- Got: `Ready. ?⟨A0⟩Then go.` Likewise, ",⟨A0⟩she said" gives `Ready. ,⟨A0⟩she said`.
- "Your code is", the code "42" and ".⟨A0⟩Thank you." give `Your code is four, two .⟨A0⟩Thank you.` An engine may read that lone period as "dot", right after the code.

**4. A no-break space between two sentences hides the end of the first.**
- Input: the text "Welcome.⟨A0⟩Your order has shipped.", with `max_bytes: 40`.
- Right: the first request ends with "Welcome.", as it does with a plain space. NOTES.md says that no-break spaces "that touch a stop don't hide it".
- Got: `Welcome.⟨A0⟩Your order has` | `shipped.`

**5. An invisible character before "Dr." or "Jan." makes its period a sentence end.**
- Input: the text "⟨FEFF⟩Dr. Lee is here, and he is waiting.", as read from a file with a byte order mark, with `opening_bytes: 45`.
- Right: the first request ends at "here,", as it does without the mark. README.md says that the period of "Dr. Lee" or "Jan. 5" isn't taken for a sentence end.
- Got: `⟨FEFF⟩Dr.` | `Lee is here, and he is waiting.`
- "Hi. It comes on ⟨200E⟩Jan. 5 at noon." with `max_bytes: 46` ends after "Jan.", and not after "Hi.".

### For the owner to decide
These follow a written rule, or no rule covers them, but each could hurt a listener.
- **The opening size cuts real words in Thai and Japanese, even inside a syllable,** since each character counts as a word. "ยินดีต้อนรับเข้าสู่บริการ" at 54 gives `ยินดีต้อนรับเ` | `ข้าสู่บริการ`, which parts a vowel from its consonant. "三千五百円です。" (3,500 yen) at 21 gives `三千` | `五百円です。`. That sits badly with rule 15. Should it run on to a space or a mark?
- **The first request may have nothing to say,** so the listener waits for a full one after all. At an opening size of 45, "⟨FEFF⟩", a blank line and "It was a bright, cold day in April." begin with a request of only ⟨FEFF⟩. An opening quote before that sentence, when it's marked, is sent alone too, and so can a first pause be.
- **Any plain space is a place to split.** At an opening size of 23, "Il y a 1 000 000 de gens" gives `Il y a 1` | `000 000 de gens`, and "Bonjour ! Votre commande est prête." gives `Bonjour` | `! Votre commande est prête.`
- **A sign or a contraction in another piece is a separate word.** "The balance is -" and the number 5 give `The balance is - five`, where the minus may go unheard. An emphasized "You" and then "'re next." are sent as "You 're next.". Only "'s" stays with its word.
- **Two spelled codes in a row sound like one.** The codes "12" and "34" give `one, two, three, four`, just as "1234" does, even with a pause of 400 ms between them. Two phone numbers in a row are parted by a comma, which is less than the gap inside each.
- **A value beside a number in text gets no comma.** "Room 20" and the number 1 give `Room 20 one`.
- **A spelled code's case isn't said.** "aB" and "Ab" both give `A, B`, which matters for a password.
- **The optional 0 of a phone number loses its brackets.** The phone tag holds "+44 (0)20 7946 0958" as `+44-0-20-7946-0958`, which isn't the number to dial.
- **Some invisible fields aren't refused as blank.** With the code tag, the code "⟨200E⟩" is sent, though "⟨200B⟩" is refused. A respelling of "⟨AD⟩" is accepted, and silences its word.
