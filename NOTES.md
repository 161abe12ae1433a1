# Notes

## Open questions about the spec
- **May a viewer who asks again much later count again?** The spec says that a repeat counts once, and
  gives no time. We chose never: once a viewer was counted in a question that was shown, their repeats
  about that product are ignored for the rest of the show.
- **Should questions about a product that has left the screen still be shown?** We chose yes, with
  their own product's id, since viewers who watch behind are still asking about it.
- **Are 120 and 一百二十 the same number?** We chose no. Numbers are compared as written, because a
  wrong merge breaks a rule, and a missed one only splits a count.

## Rules that must always hold
1. Every question that I'm shown is something a viewer really wrote, word for word.
2. Questions with different sizes or numbers are never merged.
3. I'm never shown questions faster than the pace that I chose.
4. One viewer repeating a question counts once.
5. A question is tied to the product that its viewer was looking at, and is never merged with one
   about another product.
6. When my pace allows a question and one is waiting, I get one: the one with the best mix of
   popularity and waiting time.
