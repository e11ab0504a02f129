# Notes

## Open questions
None.

## Rules that must always hold
1. No document is lost: at least one of us can always open it.
2. My former partner sees nothing that I or the preparer add to my file after we separate. A preparer's move is the only exception.
3. A disputed dependent is in neither of our files until the preparer decides, and a dependent is never in both.
4. Each property's shares total one hundred percent, and whoever has a share has the property in their file.
5. We both keep our past joint returns.
6. Once we've separated, my list shows what I still owe, and nothing else. No open request is dropped: one of us owes it, or the preparer is asked who does.
7. Our file is separated once and completely, or not at all. Neither of us can stop that by writing to it.
8. We never get a second dependent with the same title, in any of our three files, even when two preparers add one at the same moment.
9. Nothing that my partner uploads becomes a joint return.
10. Apart from a joint return, a paper that answers a request of mine alone, and names no owner, is mine alone until the preparer decides otherwise or moves it.
11. No move ever gives my former partner something that I uploaded.
12. Whatever is added after we separate is in exactly one of our two files at every moment, even when moves and other writes come at once.
13. A move happens completely, with its entry in the record, or not at all.
14. Correcting a title never changes who has an item, who owes it, its shares or its bytes.
15. Only a preparer can change a title.
16. While my former partner and I have different titles for an item, no correction changes both unless the preparer says `for_both`.
17. Only a preparer changes my name, and a detail that isn't sent is never changed, even when the preparer and I write at once.
18. A request with a query name that its route doesn't take saves nothing.

## Other rules
- Until they separate, both clients see all of the joint file's items, and owe all of its open requests. Neither is ever shown the other's email, phone or address.
- An item counts as disputed if either client or the preparer has marked it so, if it names no owner, or if it's a dependent who names both clients.
- While the preparer decides, a document stays with its named owners, or with both clients if it names none. A property keeps its recorded shares. An income source or a request is in neither file, like a dependent.
- In comparing dependents' titles, any whitespace is a space, and an accented letter is the same whether it's typed as one character or two. Case follows Unicode's default rules, so "ß" matches "SS", and Turkish "ı" doesn't match "I".
- Duplicate dependents that a file already holds stay, and each is sorted by its own owners. A correction may still change the case or spacing of their titles.
- A dependent's old title is free once it's corrected, unless it's kept for the former partner, who could still be given that dependent.
- The joint file and the questions show an item's latest title, whichever file it was corrected in. While the clients' titles differ, a correction in the joint file needs `for_both` even if it's the title that one of them already has.
- An answer takes its request's owners and mark once, as it's uploaded. A later dispute or decision about the request doesn't change a saved document.
- An answer is marked as disputed only if its request was marked, and not if that only names no owner.
- In a joint file, a paper of one client alone may answer a request for both, and closes it for both.
- A refused write changes nothing.
- A query's names are checked after the caller and the file, and before any value or the body. They have to match in case, and `field` has the first that doesn't, even if it has no value.
- A request that both owe becomes one for each. An answer from one client doesn't close the other's, or show in their file.
- Requests that were closed before the separation stay in the joint file, which only preparers can then read. They can't be disputed or decided.
- After the separation only a preparer can raise a dispute. A preparer can decide about any of the joint file's items but a joint return, before or after it, and can decide again.
- A client who has closed a request keeps it as closed, whatever is decided about it later, unless the paper that answered it is moved. The preparer can reopen it only while it names that client and isn't disputed, and otherwise gets 409 `not_owed`.
- A decision doesn't reopen a request. If it goes to a client whose copy is closed, nobody owes it until the preparer reopens that copy. Under rule 6 it's closed, and not dropped.
- A client's own file shows only their `share` of a property. It doesn't show an item's owners, or that it's disputed.
- What's added to a client's own file is theirs, and its `owners` may be left out.
- A joint return that's already saved stays one, whoever uploaded it.
- A joint return that turns up after the separation isn't shared. The preparer can upload it to each client's own file as a document.
- Nothing is deleted, not even a document that was uploaded to the wrong couple's file.
- A document with no record of who uploaded it counts as a client's, and can't be moved.
- Moving a paper back doesn't close the request that it once answered, unless that move names it in `answers`.
- `GET /moves?file_id=` lists nothing for an id that isn't a joint file's.
- Every preparer can reach every file.
- A client signs in with a token that the preparer hands them. It lasts until it's replaced or the couple separates.
- A document has from 1 byte to 20 MiB, and a title or a name up to 200 characters. Up to 10,000 items and 1 GiB can be added to a file, not counting what it got from the joint file. A moved item counts only toward the file that it's in now.
- A client who has sent their limit of writes in the last 24 hours, counting any that were refused, gets 429 for more and can still read. A 403 on a preparer's route needn't count as a write. Each copy of the server counts for itself, and a new token or a restart begins the count again.
