# Reviews

## 2027-01-08, of 8176db6
I looked where the review below didn't, and found two more bugs, which both take unusual conditions. No code has changed since that review, so its bugs are still open too.

### Bugs
**1. A full server can tell the seller how a round ended without saving it.**
- Input: with `STET_MEMORY=64M`, start four tastings with the design `{"rounds": 3}`, and take 24 answers in each, with 7, 8, 13 and 14 right. Have five other sellers start 990 tastings each, and fill the server until it gives 507, as test/full_server.py does. Use up the reserve by closing their tastings, each under an idempotency key. About 2,000 of them close. Then end the round in each of the four.
- Right answer: the same refusal for all four, or else all four saved. Rule 12 in NOTES.md says that "once I can know how a round ended, it's saved", and rule 5 that an open tasting tells no more than that its ended rounds were undecided. README.md leaves the store's refusals out of the proof, but the rules have no such exception.
- What it did, in both of two runs: 8 and 13 got 200, with `undecided_rounds` `[24]`. 7 and 14 got 507 `memory`, and stayed open with `[]`. So that refusal says that the round had a verdict, and the try isn't counted. After a restart with more memory, the tasting that had been `different` with 14 of 24 took 24 more answers with 2 right, and ended its "first" round as `similar_enough`.
- With almost no room to write, it's the other way round. In place of a full disk, I limited the server's file size (`RLIMIT_FSIZE`) to 115 bytes past the last byte that wasn't zero in data/state.1. The cheeses were `12 months` and `8 months`. Then 8 and 13 got 507 `full`, and after them 7 or 14 got its verdict. Once there was room, the one with 13 took another answer and ended a round with `[25]`, so its undecided try at 24 was free. With 100 bytes, all were refused alike.

**2. A revoked helper can read the next helper's tickets, for up to three seconds.**
- Input: with the first helper's key, send the headers of `GET /helper/plates` with `Content-Length: 1`, and hold back the body. Revoke the key, issue another, and serve Zoe, Max and Ida with the new one. Then send the body's one byte, within three seconds of the headers. A chunked body does as well.
- Right answer: 401, or a list with no plate that was served after the key was revoked. Rule 7 in NOTES.md lets nobody else see the tasting. A `POST /helper/plates` that's held in the same way gets 401 `key_revoked`.
- What it did: it replied 200 with the three new plates, their live tickets and their odd samples, though a fresh request with that key had already got 401. I answered all three from that reply, the real tasters got 409 `already_answered`, and closing gave `different`. A request that's held for 3.1 s or more gets 503, and I found no way to stretch that. So it takes a key that's replaced and used at once, as by an app. A seller's `GET /tastings/ID` that's held across her signing out gets 200 too.

### For the owner to decide
- **Should other sellers be able to use up the reserve that lets a seller close on a full server?** NOTES.md promises closing only "while the store's reserve lasts". Other sellers' closings used it up, after 800 to 2,100 of them with 64M and about 3,900 with 256M. A signed-in seller's closing then got 507, so she had no verdict or answers. She could still revoke a key.

### What I tried
All of this was on the built server. Apart from the above, it behaved as README.md and NOTES.md say.
- **Held requests:** late headers, late and trickled bodies, open connections and a guessed idempotency key, across revoking a key. Writes that were held across signing out got 401. An answer whose body came 40 s late was saved.
- **The log and the invitation:** 28 odd requests, such as a ticket in the wrong path, left no ticket, name or description in the log. No invitation that was blank, very long or not UTF-8 let anyone in without it.
- **Names:** 5,734 pairs of a character and its other case, its decomposed form or a plain space. By Unicode's default pairs, the only letter that didn't match is the Turkish `ı` below. Control characters in names and descriptions survived a restart.
- **Plates and lists:** 18,000 plates were laid out as their orders say, with orders and odd codes evenly spread, and no code twice in a block. Paging lost none of 1,000 tastings, or of three answers among 3,000 plates.
- **Load:** five spacings of rounds under each of two strict designs, where ten closings at once took at most 1.1 s. While one seller kept 64 slow requests going, another's plates took at most 0.04 s.
- **One seller on a 256M server:** 20,000 of the largest plates and answers, 997 tastings and 100,000 idempotency keys didn't stop another seller.
- **Releases:** data from 024588c and b2d8494 opened after a kill, with its stored replies. Once a plate was canceled, both of those releases refused to start on it, so going back didn't revive the ticket.

## 2027-01-07, of b10c5f1
I found two small bugs, and none in canceling a plate or in the verdict's arithmetic.

### Bugs
**1. A request to end a round that's repeated after a day ends another round.**
- Input: with the design `{"rounds": 3}`, take 24 answers with 10 right, and send `POST /tastings/ID/end-round` with `idempotency-key: monday`. Let 25 hours pass, take one right answer and one wrong, and send the same request with the same key. A phone that lost its signal one evening could do that at the next market.
- Right answer: the first reply again, with `undecided_rounds` `[24]` and 49 further tasters. NOTES.md says that such a repeat "gets its first reply again, and ends no other round", and gives no time limit. README.md has rounds a day apart.
- What it did: it replied 200 and saved `[24, 26]`, with 56 further tasters. The seller's second round is spent for good, on two answers. After 23 hours the repeat is right. I saw this in a scene that isn't committed, on the simulated clock (`scenarios.wait(25h)`).

**2. A Turkish name counts twice if it's typed in another case.**
- Input: serve `Yılmaz` and take her answer, and then serve `YILMAZ`. The same goes for `Işık` and `IŞIK`, and for `İpek` and `ipek`.
- Right answer: 409 `already_served`. README.md says that comparing names "ignores case", with no exception, and only a taster's first answer may count.
- What it did: it served a second plate, and both answers counted in the verdict. It also took `Işık` and `IŞIK` as two different cheeses. `Zoë`, `Strauß` and `Νίκος` all match their capitals.

### For the owner to decide
README.md or NOTES.md names each of these gaps. I tried them, and each could hurt a user.
- **Should a plate that's found to have the wrong codes count, once it's answered?** Canceling it gets 409 `already_answered`, so its pick is scored against the wrong layout. The seller can't leave it out. This is the open question in NOTES.md.
- **Should the result warn when the answers are uneven over the serving orders?** I served 18 plates, and canceled the 12 whose odd sample wasn't in the middle. Six tasters who just picked the middle then gave `different`, with a `p_value` of 0.0014. It takes a helper who chooses what to cancel, and before closing the seller sees only `plates` 18 and `answers` 6.
- **Is it enough that the helper stops a taster who comes back under another spelling?** `Mary O'Neill` and `Mary ONeill` both counted.
- **Should a repeated request for a plate say that the plate has since been canceled?** Under its first idempotency key it gets 201 with the dead ticket and `is_canceled` false, even with a new helper's key. The taster finds out only when she uses the ticket.
- **Does a seller have to be able to sign in to a full server?** On a full one with `STET_MEMORY=64M`, `POST /login` got 503, even after a restart, so a seller who had signed out couldn't close. On a full one with 256M it worked.
- **Is any tasting still open from the first release (14c2969)?** If its helper's key was replaced back then, the dismissed helper's tickets still take answers (204). The new helper can now cancel them one by one.

### What I tried
All of this was on the built server. Apart from the above, it behaved as README.md and NOTES.md say.
- **Verdicts:** 160 random tastings, with 16,000 steps of serving, answering, canceling, replacing the key and ending rounds, and 66 kills. Every refusal, list, verdict, `p_value`, `allowed` and `further_tasters` matched a separate model in exact fractions.
- **Input:** odd plate numbers, designs, codes, cursors and invitations, and 30 pairs of look-alike names.
- **Strangers and repeats:** no token, another seller's, a revoked key, a seller named like a helper, floods of wrong tokens and tickets, and reused idempotency keys.
- **Races:** 400 plates, each with two answers, a cancellation and two new plates at once. No taster had two turns. Twelve kills while busy lost none of 4,901 accepted answers and cancellations.
- **Limits:** 3,000 answers under the strictest design, after rounds at 298, 299 and 300, where no request of the seller's took over 0.25 s by itself. Also 2,998 canceled plates for one taster, and revoking, ending a round and closing on a full server.
- **Data:** cut short, emptied, changed by a bit, removed, linked, and opened by two servers. Each time it either refused to start or had every answer.

### What's called proved
In a scratch copy, `stet prove` still passed with two slips: every tasting's plate 7 was canceled as soon as it was served, and the order `aba` was laid out as `aab`. The committed code has neither, but README.md called both rules wholly proved.
