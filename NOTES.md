# Notes

## Open questions about the spec
- **How can a verifier name the level at which a path stops matching?** Sibling hashes and a root only say whether it matches. So a receipt also has a four-byte mark of its own node at each level below the root. Marks only locate a mismatch: a yes always needs the whole root.
- **Where does an offline verifier get the root?** From a copy of the ledger folder, which they have to get from a source that they trust. A root in the receipt would prove nothing, since a forger could write that too.
- **How much may a receipt reveal?** A plain sibling hash would let its holder confirm a guess at the next document, or see that it's a duplicate. So each leaf has a random salt, which is only in its own receipt. The same documents therefore get a new root each time they're sealed.

## Rules that must always hold
1. My receipt, replayed with my document, gives exactly the root that the ledger holds.
2. I only get a yes if my document and my receipt lead to the root in the ledger entry that the receipt names.
3. A receipt's position is below the batch size, and its path is as long as the tree is high.
4. A leaf can never pass as an inner node.
5. No receipt is written before the ledger confirms its root's entry.
6. A ledger entry is never changed or removed, and its number is never given to another root.
7. My receipt tells me nothing about the other documents, except how many there are.
