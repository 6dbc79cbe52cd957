# Notes

## Open questions about the spec
- **Whom does an exception cover?** Every seller, since spellings that normalize alike have to get
  the same result. It's kept narrow by naming one term and one phrase that's longer than the term.
- **Who rejects a listing?** The spec speaks of earlier rejections, but doesn't say who makes them.
  A screener can reject, and an authenticator's finding of a counterfeit is a rejection too.
- **Does a new term or table reach listings that are already published?** No. A listing is screened
  when it's submitted, when it's edited, and when an appeal about it is upheld.

## Rules that must always hold
1. Every flagged passage points to the exact characters that I typed.
2. Spellings that normalize alike get the same screening result.
3. An exception won for one phrase never excuses a different restricted term, or the same term
   outside that phrase.
4. A flagged listing isn't published until staff have passed the very words that it has now, and
   nobody decides about their own listing.
5. Once a listing is referred, only an authenticator can settle it.
6. A rejected item that comes back in much the same words is held, whoever lists it, and however the
   tables have changed since.
7. No other seller can see or change my listings and appeals.
