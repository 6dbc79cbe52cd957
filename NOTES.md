# Notes

## Open questions about the spec
None.

## Rules that must always hold
`State.rules` in src/state.stet has the same four groups, and cites these numbers.

### Screening
1. Every flagged passage points to the exact characters that I typed.
2. Spellings that normalize alike get the same screening result.
3. Nothing that's typed after a restricted term hides it, unless an exception covers it there. A stock
   phrase never hides or excuses one.
4. A rejected item that comes back in much the same words is held, whoever lists it, and however the
   tables and the stock phrases have changed since. That includes any listing that normalizes like a
   rejected one once their stock phrases are out, unless that wording was excused. Withdrawing the
   rejected listing makes no difference.

### Review
5. A flagged listing isn't published until staff have passed the very words that it has now or
   excused every flag, and nobody decides about their own listing.
6. Once a listing is referred, only an authenticator can settle it. Until then, I can't withdraw it,
   and none of its appeals is upheld.
7. A finding of genuine never publishes a listing that would now be flagged for anything but a brand.
8. A listing that a screener rejected stays rejected until a screener says to overturn that.

### Appeals
9. My open appeal stays open until someone rules on it, or I edit or withdraw the listing.
10. An exception only comes from an upheld appeal, for just what was appealed. One that's won for a
    phrase never excuses a different restricted term, or the same term outside that phrase. One against
    a rejection only excuses a likeness to the words that the appealed flag was about.

### Selling
11. No other seller can see or change my listings and appeals, and nobody but me can withdraw a listing
    of mine.
12. Once I've withdrawn a listing, it's in no list or queue, even after a restart.
13. Saving my published listing unchanged changes nothing.

## Other rules that a user would notice

### Tables and terms
- The starting tables ignore case, accents, the size of kana and the long vowel mark. So コーチ is
  found in こちら, until someone wins an exception for that. They don't equate lookalikes, such as
  ø and o, or a Hangul syllable and its parts.
- They ignore 〇, even in a number, so 二〇二四 is read as 二二四. They also ignore the marks U+02B9 to
  U+02C1, U+02C6 to U+02D1, U+02EC and U+02EE, such as ˇ.
- Spaces and punctuation are ignored too, so a term or an excused phrase can span two sentences. It
  can't span the title and the description.
- A voicing mark that can't voice the letter before it is dropped. Staff are shown any other on a
  dotted circle, as in ハ◌゙, if the tables don't make that バ.
- A spelling of several characters, such as a kanji's reading, has to be added as a term of its own.
- A table is refused if it contradicts another, loops, turns a character into more than 8 letters or
  leaves a term with none. A term is refused if it has no letters, or normalizes like another.
- The wait after the tables or the stock phrases are saved comes even if they're unchanged, but not
  with up to a few hundred rejections. Submitting, editing, upholding and finding genuine get the 503,
  with Retry-After. An unchanged save of a published listing never waits.

### Resemblance and stock phrases
- Texts are cut into fragments of about two kanji, three kana or five Latin letters. A listing is held
  if 40% of the two texts' fragments are common to both, or if it has 40% of those of a rejection with
  at least 12.
- Fragments are compared by a short hash, so a resemblance's passage can be a chance match.
- Voicing counts in resemblance, and in an excused phrase or a stock phrase, even after its last letter.
  So the phrase バッグ can be excused from the term バック, and ペーパーナイフ doesn't excuse
  `ペーパーナイフ☆ﾟ`.
- Every letter of every occurrence of a stock phrase is taken out, even if they overlap. That's done
  once, and what's left of the field is joined up.
- Listings that are nothing but ignored characters and stock phrases all resemble each other.
- A list of stock phrases is refused if one has no letters. But a table may leave one with none, and
  then it stays listed and matches nothing. It has to be left out when the list is next saved.
- Suggestions only come from descriptions, and the latest listings are those that were first submitted
  most recently. A sentence ends at a line feed, a carriage return or one of `。｡!！?？`. It's skipped
  if it has over 200 typed characters, or no letters besides stock phrases.
- Sentences that normalize alike are one suggestion. It's shown as first typed in the newest listing
  that has it, spaces and all. Most sellers come first, then code point order, and there are 50 at most.

### Review and appeals
- A listing keeps its flags until it's edited, found genuine or wins an appeal, even if the tables
  change. A pass goes by the flags that it has, and a published listing stays published if an upheld
  appeal finds a new one.
- A seller appeals a flag, and not a verdict. A listing has one open appeal at a time, whose phrase has
  to be in the listing, around the term. It can still be ruled on if its flag has since gone.
- An exception covers every seller. It names one term and a phrase that's longer than the term, or if
  the appeal had no phrase, that exact title and description.
- An exception that normalizes like one already granted for the same flag is kept only once.
- If an upheld appeal leaves a counterfeit with no flags, it goes back to an authenticator, and its
  rejection stands until they clear it.
- Revoking an exception doesn't unpublish anything. Removing a term removes its exceptions.
- An admin can't change their own role or another admin's, and can't act as an authenticator.

### Sizes
- Limits, in characters: title 200, description 5,000, term 100, phrase 200, note or statement 2,000.
- Quotas: 5,000 listings for each seller, 10,000 terms, and 50 tables with up to 10,000 replacements
  each and 50,000 in all. Repeats count toward the 1,000 stock phrases, and a list of over 4 MiB gets
  413.

### Known limits
- The starting tables read ㊙, 🈲, ①, 🅰 and 🅐 as letters, so one splits a term, and `象㊙牙` is
  published. They ignore the letters that make up flags, such as 🇯🇵, so a term can be spelled in those.
- They also read ℹ️ as a letter, don't read `"` as a voicing mark, and don't equate the radical ⻘ with 青.
- Text is read in the order typed, even if a right-to-left override displays it backwards.
- A table can't equate two voiced kana: changing ゔ to ぶ stops `ｳﾞｨﾄﾝ` matching ヴィトン, with no warning.
- A term's kind can't be edited. Adding it anew drops its exceptions, and an open appeal then wins none.
- An exception ignores a full stop or a decimal point, so the phrase 象牙色 also excuses
  `本物の象牙。色は白`, and the wording `ナイフ 刃渡り5.5cm` excuses `ナイフ 刃渡り55cm`.
- A brand's exception stays, even if the listing that won it is found counterfeit again.
- A finding of genuine doesn't say which words it was about, and is still shown after an edit.
- An authenticator gets 404 for the counterfeit that a referred listing resembles, even their own finding.
- A resemblance to a withdrawn listing still gives staff its id, but they can't read or lift that
  rejection, and its seller can't have its words erased.
- A copy that was already held gets no flag when its original is rejected, so it can be passed unawares.
- Staff aren't shown who a listing's seller is, and no route suspends one.
- Resemblance was tuned on a few made-up listings. It misses a rewrite that shares few words, or a
  very short rejection with a sentence added.
- A rejected item can be published under the same title, if a long description is dropped.
- A short rejection, such as `Nintendo Switch 改造済み`, can hold every listing that names that product.
- A stock phrase with one letter changed or added is no longer left out. One that's found inside a
  single typed character, such as ㌕, can leave two passages that both have that character.
- One listing can test hundreds of guesses at the rest of a rejected text that's partly known. Four
  listings are enough for eight digits of a phone number.
- Only a seller's listings are counted. 5,000 of the most heavily flagged would take about 600 MB of
  memory, and anyone can join. A withdrawn listing's rejection counts toward no quota.
- Exceptions have no quota, and screening goes through all those to each term that it finds. About
  15,000 of the longest wordings, all with one title, would get a listing with that title 422 `over_cpu`.
