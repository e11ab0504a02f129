# Notes

## Rules that must always hold
These are in a client's words.

1. No document is lost: at least one of us can always open it.
2. My former partner sees nothing that I or the preparer add to my file after we separate. A preparer's move is the only exception, and no move gives them something that I uploaded.
3. A disputed dependent is in neither of our files until the preparer decides, and a dependent is never in both.
4. Each property's shares total one hundred percent, and whoever has a share has the property in their file.
5. We both keep our past joint returns, and nothing that my partner uploads becomes one.
6. Once we've separated, my list shows what I still owe, and nothing else. No open request is dropped: one of us owes it, or the preparer is asked who does.
7. Our file is separated once and completely, or not at all. Neither of us can stop that by writing to it.
8. We never get a second dependent with the same title, in any of our three files, even when two preparers add one at the same moment.
9. Apart from a joint return, a paper that answers a request of mine alone, and names no owner, is mine alone until the preparer decides otherwise or moves it.
10. A move happens completely, with its entry in the record, or not at all. So whatever is added after we separate is in exactly one of our two files at every moment, even when moves and other writes come at once.
11. Only a preparer can change a title, and that never changes who has the item, who owes it, its shares or its bytes.
12. While my former partner and I have different titles for an item, no correction changes both unless the preparer says `for_both`.
13. Only a preparer changes my name, and a detail that isn't sent is never changed, even when the preparer and I write at once.
14. A request with a query name that its route doesn't take saves nothing.

## Other rules

### Files and decisions
- Until they separate, both clients see all of the joint file's items, and owe all of its open requests. Neither is ever shown the other's email, phone or address.
- What's added to a client's own file is theirs, and its `owners` may be left out. So a joint return that turns up after the separation isn't shared, but the preparer can upload it to each own file as a document.
- A preparer can decide about any of the joint file's items but a joint return, before or after the separation, and can decide again. After the separation only a preparer can raise a dispute. What's added to an own file can't be disputed or decided.
- Nothing is deleted, not even a document that was uploaded to the wrong couple's file.

### Requests and answers
- In a joint file, a paper of one client alone may answer a request for both, and closes it for both. At the separation, an open request that both owe becomes one for each. An answer from one client then doesn't close the other's, or show in their file.
- An answer takes its request's owners and disputed mark once, as it's uploaded, so a later dispute or decision about the request doesn't change it. A request that only names no owner has no such mark.
- A request that's closed in the joint file can't be disputed or decided, and stays there at the separation, after which only preparers can read it. One that's closed in an own file stays closed there whatever is decided, so it may be owed by nobody, which rule 6 counts as closed and not as dropped. It's owed again only if its answer is moved or the preparer reopens it. Reopening gets 409 `not_owed` unless it names that client and isn't disputed.
- Moving a paper back doesn't close the request that it once answered, unless that move names it in `answers`.

### Titles
- In comparing dependents' titles, any whitespace is a space, and an accented letter is the same whether it's typed as one character or two. Case follows Unicode's default rules, so "ß" matches "SS", and Turkish "ı" doesn't match "I".
- A correction frees a dependent's old title, unless that's kept for the former partner, who could still be given the dependent. It may change the case or spacing of a title that a file already holds twice.
- The clients' titles for an item differ even if only in case or spacing, and even if one of them doesn't have it. A correction in the joint file then needs `for_both` even if it's the title that one of them already has.
- An entry in the record of moves keeps the title that the item had then.

### Callers and limits
- Every preparer can reach every file.
- A refused write changes nothing.
- An upload may have any content type that isn't `multipart/`, or none. Its 415 comes before the 400 for a `Content-Range`.
- A query's names are checked after the caller and the file, and before any value or the body. They have to match in case, and `field` has the first that doesn't, even if it has no value.
- `GET /moves?file_id=` lists nothing for an id that isn't a joint file's.
- A document has from 1 byte to 20 MiB, a title or a name up to 200 characters, and an email, a phone or an address up to 500. Up to 10,000 items and 1 GiB can be added to a file, not counting what it got from the joint file. A moved item counts only toward the file that it's in now.
- A client who has sent their limit of writes in the last 24 hours, counting any that were refused, gets 429 for more and can still read. A 403 on a preparer's route needn't count as a write. Each copy of the server counts for itself, and a new token or a restart begins the count again.
