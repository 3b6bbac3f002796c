# Notes

## Open questions about the spec
- **Which server's limit counts?** The tool talks to one server, the one that the registrar names.
  If that is her museum's relay, and the lender's own server takes less, the tool can't see that
  limit, and she learns of it from a bounce.
- **When has a lender "received" a report?** Here, when that server has accepted all of its
  messages. The tool doesn't read bounces.
- **Does the rest of a report go when one photo is too large?** Here nothing goes, since every photo
  in a report has to be in a message. The registrar is told which photos are too large, and can
  take them out, attach smaller ones of her own, or use another server.
- **What if the connection breaks just as a message ends?** Nobody can tell whether it arrived. The
  tool never sends it again by itself: the registrar asks the lender, and records the answer. It
  can't be taken back, so a mistaken `received` means recording the changes again.
- **Is a replacement report a second copy?** Here it isn't. A withdrawn report's changes and photos
  all go again in the next one, even those that had arrived. If they're all discarded instead, the
  lender keeps part of a report and isn't told. The tool could send a notice of withdrawal.
- **Should an unfinished report follow a lender's new address?** Here it goes to the old one unless
  it's withdrawn first, even if it turns out that none of it arrived but it wasn't forgotten.
- **Must the estimate be exact?** It is for a report with fewer than ten photos, and it's never
  under. It allows for as many messages as there are photos, so with ten or more it can be a few
  bytes over. A report that close to the limit is split, or its photo refused, though it would have
  fit.
- **Is the register shared between machines?** On NFS or SMB its lock may only hold within one
  machine. Two registrars could then send the same report, or overwrite each other's changes.
- **Can an artwork's title or lender be corrected?** Here no command does that.
- **Must a note be UTF-8?** If the editor saves another encoding, its accented letters become U+FFFD
  with no warning. The tool could warn of them.

## Rules that must always hold
1. Every photo in a report goes in exactly one message, byte for byte as it was attached.
2. No message is larger than the limit that the server advertised.
3. A report's messages are numbered from one to the total with no gaps. Each states the same total,
   carries the report's text and says which photos it holds.
4. A photo that is too large to fit even alone is named to the registrar. It's never cut down or
   left out.
5. No lender is sent a report, or a message of one, twice, whatever fails or is run again.
6. A report is shown as received only if all of its messages were, and every recorded change is
   either in a report or shown as waiting for one.
7. Every message has a Message-ID of its own, since a mailbox may drop one whose id it has seen.

## Other rules
- A report is about one artwork, and has all of its changes that aren't in a report yet. Reports and
  changes are numbered from one for each artwork. A discarded change's number isn't used again.
- A report with no photos, or one that fits in one message, is still "message 1 of 1".
- Photos are sent in order of their change and then their name, as change-N-NAME. A message is
  filled until the next photo doesn't fit, so the order is kept even if that takes more messages.
- A message that's sent again, after a refusal or `settle … lost`, keeps its Message-ID, unless its
  report was forgotten or the domain in SMTP_FROM has changed.
- A server that advertises no limit, or a limit of 0, gets the whole report in one message. If it
  advertises several, the lowest counts.
- The server gets 5 minutes for a reply, 10 for the one that ends a message, and 30 seconds to take
  each 64 KB of a message.
- Once the lender may have any of a report, its text, address and split are fixed, and its changes
  can't be altered. The latest report is forgotten if a refusal or `settle … lost` of one of its
  messages leaves the lender with none of it.
- `send` finishes earlier reports first, and stops at the first failure. An unconfirmed message from
  an earlier run holds nothing up, but `send` exits with 1 until it's settled.
- A photo is copied when it's attached, and the copy is kept even if it's detached. Any file but an
  empty one counts as a photo. One change can't have two with the same name.
- Lenders' names, artworks' numbers and photos' names are matched without regard to case.
- Names, titles, descriptions and locations are one line each, and addresses are ASCII. A control
  character in a note or a photo's name is shown and sent as U+FFFD, apart from a note's tabs and
  the three direction marks that Hebrew and Arabic use.
- If a note can't be saved, because it was changed or sent while the editor was open, or because of
  Ctrl-C, it's printed too. Its unsaved-note file stays until the registrar removes it.
- Commands that change the register take turns, so they wait for a `send` to end.
