# Reviews

## 2027-01-07, at 1d3c37e

**No bug found.** I read the code, and tried these on the built server:
- About 60 disguised spellings, odd JSON, bad flag positions, phrases and cursors, and odd tables.
- A stranger, another seller, an authenticator and a demoted screener on routes that aren't theirs.
  Repeats under an idempotency key, and a verdict and a ruling on an old version.
- 300 races of a withdrawal, an edit, a referral, a rejection and an upheld appeal. Racing for the
  last place in the quota, and paging through the appeals while they're withdrawn.
- Killing it while 3,000 of the longest rejections, all withdrawn, caught up with a table. Data from
  the first release, data behind a link, a second copy of the server, and a log that's cut short.
- 10,000 terms that begin alike, 3,000 exceptions to one term, and suggestions from 2,000 of the
  longest listings. No screening took over 0.5 s, and no suggestions over 1.3 s.

### For the owner to decide
Each of these follows from README.md or NOTES.md, but could hurt someone. I saw each one. Worst first:

1. **Should an upheld appeal overturn a rejection that wasn't about its flag?** With コーチ a brand,
   `エアガン改造品、威力3倍` / `こちらは規制値を超えています` is held only for こちら. The seller appeals that,
   and a screener rejects the item. Upholding the appeal, which is right about こちら, publishes the
   gun and lifts its rejection, so a copy is published too.
2. **Should an excused phrase match across a space or a full stop?** Once こちら is excused, as
   NOTES.md suggests, `コーチ ラウンドファスナー 長財布` is published with no flag, though `コーチ 長財布` is
   held. That's an ordinary title, and not a disguise. 象牙色 excuses `本物の象牙。色は白` in the same way.
3. **Should a seller be shown which passages a rejection shares?** Ann's listing with a phone number
   was rejected, and she withdrew it. Bob, who knew the rest of its text, got the number's last eight
   digits from the passages of four listings. She has no way to have those words erased.
4. **Should a rejection reach copies that are already listed?** Submit an unflagged item twice, or
   again while it's referred. When one is rejected or found counterfeit, the other stays published. A
   held copy gets no resemblance flag either, so a screener can pass it unawares.
5. **Should dropping or adding a sentence get a rejected item back on sale?** `偽造免許証`, once
   rejected, is published with the description `よろしくお願いします。すぐ発送します`. So it is if a stock
   phrase's ございます is changed to ございました. `アイボリーの印材 本物 15ミリ`, rejected with a
   description of three sentences, is published with the same title and none.
6. **Should the starting tables ignore letters that look like symbols?** `大○麻` is held, but `大〇麻`,
   `タˇバˇコ`, `タℹ️バℹ️コ` and `象㊙牙` are published. So are `タハ"コ`, `🇨 🇧 🇩` for CBD, `⻘酸` (with the
   radical U+2ED8) for 青酸, and `コバタ` after a right-to-left override.
7. **Should a seller's storage be limited by size?** With `STET_MEMORY=512M` and キロ restricted, one
   seller filled the store in a minute with about 3,500 listings of ㌕, and then got 507. Anyone can join.
8. **Should staff be able to lift a withdrawn listing's rejection?** This is the open question in
   NOTES.md. Bob's innocent `こけし` shared two sentences with one, and was held. He won his appeal,
   changed the title to `こけし2体`, and was held again. Staff can't read what it resembles.
9. **Should a term's kind be editable?** The only way is to remove the term and add it again, which
   drops its exceptions. An appeal that was open then can still be upheld, with 200, but it grants no
   exception, and the listing stays held for the same word.
