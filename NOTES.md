# Notes

## Open questions about the spec
- **Does merging pauses add them up, or keep the longest?** They're added up, so the listener gets all the silence that was asked for.
- **Which languages are values spelled out in?** Only English, in the American style. In another language, a value that the engine has no tag for is refused, and isn't read out in English.
- **What does the size limit count?** The UTF-8 bytes of the whole request, tags included. A request may be exactly that size. This is also safe for an engine that counts characters.

## Rules that must always hold
1. Every request is well-formed XML with only the tags that my engine accepts, whatever is in my text.
2. No request is over my size limit.
3. Splitting never loses, repeats or reorders anything.
4. Every word has the voice and rate that I gave it, whichever request it lands in.
5. A split never falls inside a typed value, and falls at a sentence end whenever one is in reach.
6. A code is spoken character by character, leading zeros included.
7. Neighboring pauses become one, and none of their time is lost.
