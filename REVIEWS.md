# Reviews

## 2027-01-08, at 098236f
**I found no bug.** I tried these on the running program:
- Odd titles, names, shares, cursors and bodies, download names, and uploads that are cut short or slow.
- Strangers, old tokens, the former partner and another couple, on a client's file and on preparers' routes. Repeated keys, also at once and after a restart, and the limit on writes.
- 19,200 random uploads, disputes, decisions, moves, corrections and reads, from eight callers at once on each of 40 separated couples. The lists still kept the rules in NOTES.md.
- Killing the server during a separation, separating during an upload, and cutting the database's connections during uploads and moves. Nothing was lost or half done.
- A file of 10,000 items, which separates in 7 s, four of those at once, and 20 MiB documents. I didn't try 1 GiB in a file, or an upgrade from an older build.

### For the owner to decide
I saw each of these. README.md or NOTES.md allows the first nine, but they could hurt someone. The worst come first. Ann is `first`, and Bo is `second`.

1. **A correction in Ann's file can leave Bo with a wrong title, and no warning.** Correct "1099 for 2025", which both owe, to "1099 for 2026" there. The joint file shows 2026, and Bo is still asked for 2025. Or correct her dependent "Sam" to "Kim", dispute it, and decide for Bo. The question is about "Kim", and Bo gets "Sam". Before that decision, adding a real "Sam" gets 409 `duplicate_dependent`, though no file shows one. Should the preparer be shown the title that's kept for a partner?
2. **The joint file doesn't say that a title is private.** Correct "Deed" to "Deed, send to 4 Elm St" in Ann's file. The joint file shows that, unmarked. Sending that same title there looks like no change, but shows Bo her address.
3. **Before the separation, Bo can take a request off Ann's list.** He answers "ID", which both owe, with any paper that names him alone. After the separation Ann owes nothing, has no such paper, and there's no question. The request can't be reopened, so the preparer has to notice and add it again. He can close a request that's hers alone too. Should that need the preparer's approval?
4. **A document in the wrong couple's file stays there.** It can't be deleted or moved out, so at least one of those clients can always read it, and both can if it's a joint return.
5. **An upload to the joint file that names no owner goes to both clients** until the preparer decides. That's so for Ann's "New lease", and also if she misspells `owners=first` as `owner=first`, which gets 201.
6. **A paper that the preparer uploads for Ann can be moved to Bo,** even if it answered her request. Rule 11 only protects what she uploaded herself.
7. **A decision can leave nobody owing a request.** Both owe "W2", and Ann's copy is closed. Dispute it and decide for her. Neither client owes it, and there's no question.
8. **One property or dependent can be counted twice.** After "House" is split 60 and 40, Ann's file accepts another "House" at 100. "O'Neil" and "O’Neil" are two dependents, as are "Sam" and "Sam" with a pasted zero-width space.
9. **Contact details outlive the separation.** An email that was set with Ann's old token, which Bo may know, is still hers afterwards. Only README.md warns against sending her new token there.
10. **A large separation can hold up other couples.** With 40 uploads waiting on the separation of 10,000 items, another couple's list took 7 s. It was answered correctly.
