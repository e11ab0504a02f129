# Reviews

## 2027-01-08, at 098236f
**I found no bug.** I tried these on the running program:
- Odd titles, names, shares, cursors and bodies, download names, and uploads that are cut short or slow.
- Strangers, old tokens, the former partner and another couple, on a client's file and on preparers' routes. Repeated keys, also at once and after a restart, and the limit on writes.
- 19,200 random uploads, disputes, decisions, moves, corrections and reads, from eight callers at once on each of 40 separated couples. The lists still kept the rules in NOTES.md.
- Killing the server during a separation, separating during an upload, and cutting the database's connections during uploads and moves. Nothing was lost or half done.
- A file of 10,000 items, which separates in 7 s, four of those at once, and 20 MiB documents. I didn't try 1 GiB in a file, or an upgrade from an older build.

### For the owner to decide
I saw each of these. README.md or NOTES.md allows the first nine, but they could hurt someone. The worst come first. Ann is `first`, and Bo is `second`.

1. **A correction in Ann's file can leave Bo with a wrong title, and no warning.** Correct "1099 for 2025", which both owe, to "1099 for 2026" there. The joint file shows 2026, and Bo is still asked for 2025. Or correct her dependent "Sam" to "Kim", dispute it, and decide for Bo. The question is about "Kim", and Bo gets "Sam". Before that decision, adding a real "Sam" gets 409 `duplicate_dependent`, though no file shows one. Should the preparer be shown the title that's kept for a partner?
2. **The joint file doesn't say that a title is private.** Correct "Deed" to "Deed, send to 4 Elm St" in Ann's file. The joint file shows that, unmarked. Sending that same title there looks like no change, but shows Bo her address.
3. **Before the separation, Bo can take a request off Ann's list.** He answers "ID", which both owe, with any paper that names him alone. After the separation Ann owes nothing, has no such paper, and there's no question. The request can't be reopened, so the preparer has to notice and add it again. He can close a request that's hers alone too. Should that need the preparer's approval?
4. **A document in the wrong couple's file stays there.** It can't be deleted or moved out, so at least one of those clients can always read it, and both can if it's a joint return.
5. **An upload to the joint file that names no owner goes to both clients** until the preparer decides. That's so for Ann's "New lease", and also if she misspells `owners=first` as `owner=first`, which gets 201.
6. **A paper that the preparer uploads for Ann can be moved to Bo,** even if it answered her request. Rule 11 only protects what she uploaded herself.
7. **A decision can leave nobody owing a request.** Both owe "W2", and Ann's copy is closed. Dispute it and decide for her. Neither client owes it, and there's no question.
8. **One property or dependent can be counted twice.** After "House" is split 60 and 40, Ann's file accepts another "House" at 100. "O'Neil" and "O’Neil" are two dependents, as are "Sam" and "Sam" with a pasted zero-width space.
9. **Contact details outlive the separation.** An email that was set with Ann's old token, which Bo may know, is still hers afterwards. Only README.md warns against sending her new token there.
10. **A large separation can hold up other couples.** With 40 uploads waiting on the separation of 10,000 items, another couple's list took 7 s. It was answered correctly.

## 2027-01-08, second review, at 08372ad
**I found no bug.** I looked where the first review didn't, on the running program:
- Upgrades from five older builds, each with 30 couples' random history, and with two copies starting at once. Tokens, keys, documents and lists were kept, and the old builds then refused to start. One open request left a client's list, as the upgrade is meant to do where the first build had reopened it for the wrong client.
- Two copies on one database, racing separations, dependents' titles, repeated keys and moves, for 150 couples. A restore from `pg_dump`.
- A file with 1 GiB and nearly 10,000 items among 2,000 other couples, which separates in 6 s. 51 downloads and 60 uploads of 20 MiB at once, and a move into a full file. Large files on a young database.
- A client who floods the joint file from up to 700 connections. The separation still took under 4 s. A download that takes 80 s, and 350 that stall.
- Paging while items are moved and corrected, searches by name, odd query fields and upload headers, and a key that's reused for another upload.

### For the owner to decide
I saw each of these. None breaks a numbered rule in NOTES.md. The worst come first, numbered on from the list above.

11. **Bo can take Ann's name.** After the separation he sets his name to "Ann Quill" with `PUT /me/details`. `GET /clients?name=Ann+Quill` then finds both, or only him if she has changed hers. His file shows her name too, and only `side` and the ids say who he is. A preparer could upload her papers to him. Should a client be able to change their name?
12. **Bo can put a paper in Ann's file as hers.** Before the separation he uploads it with `owners=first`. She gets it, he doesn't, there's no question, and no list says who uploaded it. With 1 GiB of those, neither Ann nor the preparer can upload to the joint file again, not even a joint return.
13. **`GET /questions?file_id=` with a client's own file lists nothing,** though their dependent is waiting for a decision. That's the id that a search by name gives, so it looks as if all is settled. Should it find the couple, or be refused?
14. **Correcting a client's name erases their contact details.** `PUT /clients/:id/details` with only `{"name": "Anne"}` succeeds, and her email, phone and address are gone. README.md says "replaces" only of the client's own route.
15. **A file that's sent as a form is saved with the form around it.** `curl -F file=@w2.pdf` gets 201 and closes the request, but the download begins with the form's boundary and headers. A body with `Content-Encoding: gzip` is kept compressed, and one with `Content-Range` is taken as the whole document. Should those be refused?
16. **A wrong share in a client's own file can't be put right.** For "Flat" at 4 in place of 40, a decision gets 409 `not_joint` there and 404 in the joint file, and nothing can be deleted.
17. **A separated joint file shows a request as open after both clients have answered it.** Only their own files show that it's closed.
18. **Refused uploads use disk for a while.** 101 uploads of 20 MiB that got 404 for a wrong `answers` took 2 GB, which Postgres freed within minutes. The file's 1 GiB doesn't limit that, and a client may send 20,000 a day.
19. **A client's 403s on a preparer's route don't count toward their limit of writes,** though NOTES.md says that refused writes do. With a limit of 5, six of those were followed by five accepted uploads. They save nothing, so I'd change the words.
