# Loan condition reports

`condition` records changes in the condition of borrowed artworks, and emails them to each lender's
registrar with their photos. It asks the mail server for its size limit, and if the photos won't fit
in one message, it divides them among numbered messages. It remembers what each lender has had, so
nothing is sent twice.

## Running it

Build it with `stet release -o out/condition`, and put the folder out/ on your PATH. Then:

    export SMTP_SERVER=mail.city.example:587
    export SMTP_FROM='Ann Lee <ann@city.example>'

    condition lender 'Musée Nord' ines@nord.example
    condition artwork L.2027.4 --title 'Harbour at Dusk' --lender 'Musée Nord'
    condition record L.2027.4 --what 'New crack' --where 'Lower left' crack.jpg raking.jpg
    condition note L.2027.4 1    # opens your editor for a longer note on change 1
    condition show L.2027.4      # its changes, and what the lender has had
    condition send L.2027.4
    condition list               # every artwork, and what's still to be sent

Until a change is sent, you can correct it with `attach`, `detach`, `note` and `discard`.
`condition --help` lists every command. The exit code is 0 if all went well, 2 for a wrong command
line or setting, and 1 for anything else. If `note` fails or is stopped after your editor has
closed, look for your words in a file named unsaved-note-….txt, in the register's folder.

| Setting | What it's for |
|-|-|
| `SMTP_SERVER`, `SMTP_FROM` | The mail server's HOST:PORT, and your own address. |
| `SMTP_USER`, `SMTP_PASSWORD` | Your login, if the server needs one. It's only sent over TLS. |
| `SMTP_TLS` | `starttls`, `implicit` or `off`. The default is `implicit` on port 465, and else `starttls`. |
| `VISUAL` or `EDITOR` | Your editor. |
| `CONDITION_DATA` | The folder for the register and copies of the photos. The default is ~/.local/share/condition-reports. |

## If `send` stops

| What happened | What to do |
|-|-|
| A photo is too large even alone. | Use a server with a higher limit, or take it out: for change-1-raking.jpg, `condition detach L.2027.4 1 raking.jpg`. If part of its report went earlier, withdraw that first. |
| The server refused a message, or couldn't be reached. | Run `send` again. It goes on from that message. |
| A message may or may not have arrived. | Ask the lender. For message 2 of report 1, run `condition settle L.2027.4 1 2 lost`, or `received`, and then `send`. |
| The rest of a report can never go, as when the limit has dropped. | Run `condition withdraw L.2027.4 1`, and then `send`. The new report says that it replaces the old one. |

## What's proved, and what isn't

Proved about the register:
- No link between lenders, artworks, changes and photos leads to something that has been removed.
  Every artwork has a lender, every change an artwork, and every photo a change.
- What's taken from the register to be sent, shown or saved has every change with all of its photos,
  and nothing else. A register that's built from what was loaded has just what that has. Writing it
  as JSON and reading it back are only tested.
- Unless its report is withdrawn or forgotten, a change that's in one can't be altered, and nor can
  its photos. Recording a change, or correcting one, leaves every other change as it was, and every
  artwork's reports.

Proved about a note: it's written to a file before there's any wait for the register, and that file
isn't removed until a save of the register has succeeded.

Proved about a new report:
- It counts every change that's waiting as reported, and no other, and it's addressed to the
  artwork's lender. That its text describes each of them is only tested.
- Each photo of those changes is planned for exactly one message.
- Each message's estimated size is within the limit that was last read from the server. The estimate
  counts each photo's base64 by the spec's formula. What it counts for headers and text is only
  tested.
- The photos are only split if their estimate doesn't fit in one message. The plan is refused for
  its size just when the text or a photo can't fit alone by that estimate, and if the text fits, the
  refusal lists every photo that can't.

Proved about a message, up to where it's handed to the smtp library to be encoded:
- It states its own number and the report's total, lists just its planned photos, and has the
  report's text. It attaches just those photos, in order, each with the contents read from its copy.
- Its Message-ID is a 128-bit hash of its number and its report's token, and each new report's token
  is made from fresh random bytes. So two messages only share an id if two tokens or two hashes
  collide.

Proved about sending:
- The code that talks to the server is given just what was written, and the report's address.
- A message is only completed if its status was unsent, and after a save that marks it unconfirmed
  has succeeded. While sending, only the server's answer changes that mark. No operation on an
  artwork's reports takes a received message back, or changes a report's text, address or split.
- A report counts as received just when it isn't withdrawn and all of its messages are received. It
  can be withdrawn just when one of them is unsent and none is unconfirmed, and is only forgotten if
  all of them are unsent.
- `send` only succeeds if the register, as it was loaded or last saved, has each of the artwork's
  changes in a report that's received. That it does succeed when the server takes the mail is only
  tested.

Checked on every call:
- A message's real size is within the limit that was read, before the server is given any of it.
- Each photo has the SHA-256 that it had when it was attached.
- A new change's number isn't in a report, which would hide it.

Only tested:
- Talking to the server: reading its limit, TLS, signing in, and telling a refusal from no answer.
- That the estimate is never under a message's real size, and is exact with fewer than ten photos.
- The wording of a report, a message's From and To lines, and its encoding. Python's mail parser
  reads back full-size messages.
- That a photo is named if it stops fitting after part of its report has gone.
- That an artwork is put under the lender that was named, and a new address goes to the right one.
- The files on disk, and so that each message arrives just once through kills, power cuts, lost
  replies and two people sending at once from one machine.
- That after any run of commands, each lender's complete reports have each change and each photo
  once, and no two messages have the same id.
- The rest of how notes work, the command line, and all that's printed.
