# Notes

## Open questions about the spec
- **Who may write as an author?** The spec has no signatures, so the store believes every entry. An app that fears forgery has to sign its bodies and check them itself.
- **Does a fork end an author's history?** The spec stops a history only at a gap, so a forked number is shown with all its versions, and the history goes on after it.
- **Where does a log start?** At number 1. A phone that lacks number 1 shows nothing by that author.

## Rules that must always hold
1. My phone never advertises a tip that it couldn't produce after a power cut.
2. A tip that my phone has accepted is never lost or changed, wherever the battery dies.
3. I see an author's tips in order, up to the first one that I lack, and none after it.
4. Two different tips with the same author and number are both kept and flagged. The same tip twice is just one tip.
5. A neighbor gets every tip that I have and they lack. If we're cut off, they keep what arrived, and the next handover sends only the rest.
6. Reading an author's tips takes few page reads, however scattered their arrival was.
