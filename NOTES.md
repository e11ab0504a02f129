# Notes

## Open questions
- **What counts as disputed?** SPEC.md doesn't say. Here it's an item that either client or the preparer has marked as disputed, an item that names no owner, or a dependent who names both clients.
- **Who has a disputed document until the preparer decides?** It can't be with neither, so it stays with its named owners, or with both if it names none. Both could already read it in the joint file.
- **What about a past joint return that turns up after the separation?** Sharing it would break rule 2, so the service doesn't. The preparer can upload it to each client's file as a document.
- **How does a client sign in?** With a token that the preparer hands them. A couple may know each other's tokens, so separating ends both, and the preparer hands out new ones.

## Rules that must always hold
1. No document is lost: at least one of us can always open it.
2. My former partner sees nothing that I or the preparer add to my file after we separate.
3. A disputed dependent is in neither of our files until the preparer decides, and a dependent is never in both.
4. Each property's shares total one hundred percent, and whoever has a share has the property in their file.
5. We both keep our past joint returns.
6. My list shows what I still owe, and nothing else. No open request is dropped: one of us owes it, or the preparer is asked who does.
7. Our file is separated once and completely, or not at all.
