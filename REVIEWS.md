# Reviews

## 2027-01-07, of b10c5f1
I found two small bugs, and none in canceling a plate or in the verdict's arithmetic.

### Bugs
**1. A request to end a round that's repeated after a day ends another round.**
- Input: with the design `{"rounds": 3}`, take 24 answers with 10 right, and send `POST /tastings/ID/end-round` with `idempotency-key: monday`. Let 25 hours pass, take one right answer and one wrong, and send the same request with the same key. A phone that lost its signal one evening could do that at the next market.
- Right answer: the first reply again, with `undecided_rounds` `[24]` and 49 further tasters. NOTES.md says that such a repeat "gets its first reply again, and ends no other round", and gives no time limit. README.md has rounds a day apart.
- What it did: it replied 200 and saved `[24, 26]`, with 56 further tasters. The seller's second round is spent for good, on two answers. After 23 hours the repeat is right. I saw this in a scene that isn't committed, on the simulated clock (`scenarios.wait(25h)`).

**2. A Turkish name counts twice if it's typed in another case.**
- Input: serve `Yılmaz` and take her answer, and then serve `YILMAZ`. The same goes for `Işık` and `IŞIK`, and for `İpek` and `ipek`.
- Right answer: 409 `already_served`. README.md says that comparing names "ignores case", with no exception, and only a taster's first answer may count.
- What it did: it served a second plate, and both answers counted in the verdict. It also took `Işık` and `IŞIK` as two different cheeses. `Zoë`, `Strauß` and `Νίκος` all match their capitals.

### For the owner to decide
README.md or NOTES.md names each of these gaps. I tried them, and each could hurt a user.
- **Should a plate that's found to have the wrong codes count, once it's answered?** Canceling it gets 409 `already_answered`, so its pick is scored against the wrong layout. The seller can't leave it out. This is the open question in NOTES.md.
- **Should the result warn when the answers are uneven over the serving orders?** I served 18 plates, and canceled the 12 whose odd sample wasn't in the middle. Six tasters who just picked the middle then gave `different`, with a `p_value` of 0.0014. It takes a helper who chooses what to cancel, and before closing the seller sees only `plates` 18 and `answers` 6.
- **Is it enough that the helper stops a taster who comes back under another spelling?** `Mary O'Neill` and `Mary ONeill` both counted.
- **Should a repeated request for a plate say that the plate has since been canceled?** Under its first idempotency key it gets 201 with the dead ticket and `is_canceled` false, even with a new helper's key. The taster finds out only when she uses the ticket.
- **Does a seller have to be able to sign in to a full server?** On a full one with `STET_MEMORY=64M`, `POST /login` got 503, even after a restart, so a seller who had signed out couldn't close. On a full one with 256M it worked.
- **Is any tasting still open from the first release (14c2969)?** If its helper's key was replaced back then, the dismissed helper's tickets still take answers (204). The new helper can now cancel them one by one.

### What I tried
All of this was on the built server. Apart from the above, it behaved as README.md and NOTES.md say.
- **Verdicts:** 160 random tastings, with 16,000 steps of serving, answering, canceling, replacing the key and ending rounds, and 66 kills. Every refusal, list, verdict, `p_value`, `allowed` and `further_tasters` matched a separate model in exact fractions.
- **Input:** odd plate numbers, designs, codes, cursors and invitations, and 30 pairs of look-alike names.
- **Strangers and repeats:** no token, another seller's, a revoked key, a seller named like a helper, floods of wrong tokens and tickets, and reused idempotency keys.
- **Races:** 400 plates, each with two answers, a cancellation and two new plates at once. No taster had two turns. Twelve kills while busy lost none of 4,901 accepted answers and cancellations.
- **Limits:** 3,000 answers under the strictest design, after rounds at 298, 299 and 300, where no request of the seller's took over 0.25 s by itself. Also 2,998 canceled plates for one taster, and revoking, ending a round and closing on a full server.
- **Data:** cut short, emptied, changed by a bit, removed, linked, and opened by two servers. Each time it either refused to start or had every answer.

### What's called proved
In a scratch copy, `stet prove` still passed with two slips: every tasting's plate 7 was canceled as soon as it was served, and the order `aba` was laid out as `aab`. The committed code has neither, but README.md called both rules wholly proved.
