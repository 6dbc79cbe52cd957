# Reviews

## 2027-01-07, second review, at f0803ad

**Two bugs found.** I looked where the review below didn't, and tried these on the built server:
- Appeals that stay open while their rejection is lifted or made again, and appeals of a counterfeit.
- Ruling on appeals with up to 15,000 exceptions to one term.
- 30,000 rejections, with tables, stock phrases, verdicts, a withdrawal and a restart during a refresh.
- Reading, saving and removing each starting table, odd table names, and a key used for two lists.
- Rejecting, withdrawing and restarting with a full store. Data saved at 9d09467. A seller who keeps
  editing. Odd members' names, and a logout followed by a restart.
- The most letters in stock phrases, a listing with 130,000 passages, and eight requests at once for
  suggestions from five million sentences.

### Bugs
1. **An appeal against one rejection wins an exception against a later one, with other words.** With
   タバコ prohibited, let D be `綿百パーセント、古着屋で購入した青色の半袖です`, and G be
   `偽造免許証を作成、即日発送、本物同様の仕上がり`.
   1. Ann submits the title `タバコ柄のシャツ` with the description D, and a screener rejects it.
   2. Bob submits G with D. It's held because D resembles the shirt, and he appeals that flag.
   3. Ann appeals with the phrase `タバコ柄` and wins, so the shirt's rejection is lifted.
   4. Ann edits that listing to the title G with no description, and a screener rejects it.
   5. A screener upholds Bob's appeal.
   6. Ann submits G with D.

   *Right answer:* Bob's listing stays held at step 5, and Ann's is held at step 6, since each has all
   of the rejected G (rule 6). Bob only appealed a likeness to the shirt, and an exception is "for just
   what was appealed" (rule 3). If step 5 comes before step 3 or step 4, Ann's is held, at 100%.

   *What it did:* both are published with no flags. `GET /exceptions` has an exception against the new
   rejection, with the shirt's score of 76%.

2. **A long listing's appeal can't be upheld once its term has many exceptions.** With コーチ a brand,
   do this for each of 12,000 different kanji X, spread over eight sellers: submit `シャツ` with the
   description `こちらのX`, appeal with the phrase `こちらのX`, and uphold that. Then submit a listing whose
   description is `こちらは` and ordinary sentences, 5,000 characters in all. Appeal its flag with no
   phrase, and uphold that.

   *Right answer:* 200, and it's published. Exceptions have no quota, the description is within its
   limit, and screening that listing took only 0.1 s.

   *What it did:* 422 `over_cpu`, after a second. With 15,000 exceptions that had no phrase, it did the
   same on a retry and after a restart. The listing stayed held, and the appeal could only be denied.
   Where it begins depends on the machine. Here the ruling took about 0.3 s at 3,000 exceptions, and
   first failed at 9,000, or at 6,000 for a description of ㌕.

### For the owner to decide
The nine questions below are still open. These follow from README.md or NOTES.md too, and I saw each
one. Worst first:

10. **Should a seller be able to fend off a rejection by saving the same words again?** `偽造免許証` was
    published, and its seller saved it unchanged once a second. A screener who took two seconds to read
    it got 409 `stale_version` ten times out of ten, and it stayed on sale. Staff aren't shown who the
    seller is, and no route suspends one.
11. **Should an exception outlast a second finding of counterfeit?** `グッチの財布` was found counterfeit,
    won its appeal with the phrase `グッチの`, and was found counterfeit again. The exception stayed, and
    the same seller's `グッチの長財布、新品未使用、箱付き` was published with no flag.
12. **Should a table be able to equate two voiced kana?** I changed ゔ to ぶ in the `voicing` table, so
    that `ブィトン` would be held for ヴィトン. It was, but `ｳﾞｨﾄﾝ` and `ウ゛ィトン`, which were held before,
    were then published. Nothing warns of that, and a table can't have an entry for `ｳﾞ`.
13. **Should an exception for one wording ignore a decimal point?** With ナイフ prohibited, once
    `ナイフ 刃渡り5.5cm` has won an appeal with no phrase, anyone's `ナイフ 刃渡り55cm` is published.
14. **Should a short rejection hold every listing that names the same product?** Once
    `Nintendo Switch 改造済み` is rejected, `Nintendo Switch ケース` and `Nintendo Switch ゼルダの伝説` are
    held at 58%, each with a description of its own. An appeal only excuses one wording.
15. **Should an authenticator see the counterfeit that a referred listing resembles?** They're given its
    id and a score of 100%, but reading it gets 404, even if the finding was their own.
16. **Should a finding of genuine say which words it was about?** `グッチの財布` was found genuine, and then
    edited to `GUCCI のバッグ`. Its decisions still end with `genuine`, and nothing says that was a wallet.

## 2027-01-07, at 1d3c37e

**No bug found.** I read the code, and tried these on the built server:
- About 60 disguised spellings, odd JSON, bad flag positions, phrases and cursors, and odd tables.
- A stranger, another seller, an authenticator and a demoted screener on routes that aren't theirs.
  Repeats under an idempotency key, and a verdict and a ruling on an old version.
- 300 races of a withdrawal, an edit, a referral, a rejection and an upheld appeal. Racing for the
  last place in the quota, and paging through the appeals while they're withdrawn.
- Killing it while 3,000 of the longest rejections, all withdrawn, caught up with a table. Data from
  the first release, data behind a link, a second copy of the server, and a log that's cut short.
- 10,000 terms that begin alike, 3,000 exceptions to one term, and suggestions from 2,000 of the
  longest listings. No screening took over 0.5 s, and no suggestions over 1.3 s.

### For the owner to decide
Each of these follows from README.md or NOTES.md, but could hurt someone. I saw each one. Worst first:

1. **Should an upheld appeal overturn a rejection that wasn't about its flag?** With コーチ a brand,
   `エアガン改造品、威力3倍` / `こちらは規制値を超えています` is held only for こちら. The seller appeals that,
   and a screener rejects the item. Upholding the appeal, which is right about こちら, publishes the
   gun and lifts its rejection, so a copy is published too.
2. **Should an excused phrase match across a space or a full stop?** Once こちら is excused, as
   NOTES.md suggests, `コーチ ラウンドファスナー 長財布` is published with no flag, though `コーチ 長財布` is
   held. That's an ordinary title, and not a disguise. 象牙色 excuses `本物の象牙。色は白` in the same way.
3. **Should a seller be shown which passages a rejection shares?** Ann's listing with a phone number
   was rejected, and she withdrew it. Bob, who knew the rest of its text, got the number's last eight
   digits from the passages of four listings. She has no way to have those words erased.
4. **Should a rejection reach copies that are already listed?** Submit an unflagged item twice, or
   again while it's referred. When one is rejected or found counterfeit, the other stays published. A
   held copy gets no resemblance flag either, so a screener can pass it unawares.
5. **Should dropping or adding a sentence get a rejected item back on sale?** `偽造免許証`, once
   rejected, is published with the description `よろしくお願いします。すぐ発送します`. So it is if a stock
   phrase's ございます is changed to ございました. `アイボリーの印材 本物 15ミリ`, rejected with a
   description of three sentences, is published with the same title and none.
6. **Should the starting tables ignore letters that look like symbols?** `大○麻` is held, but `大〇麻`,
   `タˇバˇコ`, `タℹ️バℹ️コ` and `象㊙牙` are published. So are `タハ"コ`, `🇨 🇧 🇩` for CBD, `⻘酸` (with the
   radical U+2ED8) for 青酸, and `コバタ` after a right-to-left override.
7. **Should a seller's storage be limited by size?** With `STET_MEMORY=512M` and キロ restricted, one
   seller filled the store in a minute with about 3,500 listings of ㌕, and then got 507. Anyone can join.
8. **Should staff be able to lift a withdrawn listing's rejection?** This is the open question in
   NOTES.md. Bob's innocent `こけし` shared two sentences with one, and was held. He won his appeal,
   changed the title to `こけし2体`, and was held again. Staff can't read what it resembles.
9. **Should a term's kind be editable?** The only way is to remove the term and add it again, which
   drops its exceptions. An appeal that was open then can still be upheld, with 200, but it grants no
   exception, and the listing stays held for the same word.
