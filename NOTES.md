# Notes

## Open questions about the spec
- **Which server's limit counts?** The tool talks to one server, the one that the registrar names.
  If that is her museum's relay, and the lender's own server takes less, the tool can't see that
  limit, and she learns of it from a bounce.
- **When has a lender "received" a report?** Here, when that server has accepted all of its
  messages. The tool doesn't read bounces.
- **Does the rest of a report go when one photo is too large?** Here nothing goes, since every photo
  in a report has to be in a message. The registrar is told which photos are too large, and can
  take them out, attach smaller ones of her own, or use another server.
- **What if the connection breaks just as a message ends?** Nobody can tell whether it arrived. The
  tool never sends it again by itself: the registrar asks the lender, and records the answer.

## Rules that must always hold
1. Every photo in a report goes in exactly one message, byte for byte as it was attached.
2. No message is larger than the limit that the server advertised.
3. A report's messages are numbered from one to the total with no gaps. Each states the same total,
   carries the report's text and says which photos it holds.
4. A photo that is too large to fit even alone is named to the registrar. It's never cut down or
   left out.
5. No lender is sent a report, or a message of one, twice, whatever fails or is run again.
6. A report is shown as received only if all of its messages were, and every recorded change is
   either in a report or shown as waiting for one.
