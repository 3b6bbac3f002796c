# Loan condition reports

`condition` records changes in the condition of borrowed artworks, and emails them to each lender's
registrar with their photos. It asks the mail server for its size limit, and if the photos won't fit
in one message, it divides them among numbered messages. It remembers what each lender has had, so
nothing is sent twice.

## Running it

Build it with `stet release -o out/condition`, and put the folder out/ on your PATH. Then:

    export SMTP_SERVER=mail.city.example:587
    export SMTP_FROM='Ann Lee <ann@city.example>'

    condition lender 'Musée Nord' ines@nord.example
    condition artwork L.2027.4 --title 'Harbour at Dusk' --lender 'Musée Nord'
    condition record L.2027.4 --what 'New crack' --where 'Lower left' crack.jpg raking.jpg
    condition note L.2027.4 1    # opens your editor for a longer note on change 1
    condition show L.2027.4      # its changes, and what the lender has had
    condition send L.2027.4
    condition list               # every artwork, and what's still to be sent

Until a change is sent, you can correct it with `attach`, `detach`, `note` and `discard`.
`condition --help` lists every command. The exit code is 0 if all went well, 2 for a wrong command
line or setting, and 1 for anything else.

| Setting | What it's for |
|-|-|
| `SMTP_SERVER`, `SMTP_FROM` | The mail server's HOST:PORT, and your own address. |
| `SMTP_USER`, `SMTP_PASSWORD` | Your login, if the server needs one. It's only sent over TLS. |
| `SMTP_TLS` | `starttls`, `implicit` or `off`. The default is `implicit` on port 465, and else `starttls`. |
| `VISUAL` or `EDITOR` | Your editor. |
| `CONDITION_DATA` | The folder for the register and copies of the photos. The default is ~/.local/share/condition-reports. |

## If `send` stops

| What happened | What to do |
|-|-|
| A photo is too large even alone. None of that report has gone. | Use a server with a higher limit, or take it out: for change-1-raking.jpg, `condition detach L.2027.4 1 raking.jpg`. |
| The server refused a message, or couldn't be reached. | Run `send` again. It goes on from that message. |
| A message may or may not have arrived. | Ask the lender. For message 2 of report 1, run `condition settle L.2027.4 1 2 lost`, or `received`, and then `send`. |
| The rest of a report can never go, as when the limit has dropped. | Run `condition withdraw L.2027.4 1`, and then `send`. The new report says that it replaces the old one. |

## What's proved, and what isn't

Proved:
- When a report is planned, each photo of its changes goes in exactly one message.
- Photos are divided so that each message's estimated size is within the limit, and the base64 in
  that estimate follows the spec's formula. They're only split if they don't fit in one message. The
  division is refused just when the text or a photo can't fit alone, and if the text fits, the
  refusal lists every photo that can't.
- A message is only completed if its status was unsent, and after a save that marks it unconfirmed
  has succeeded. While sending, only the server's answer changes that mark. No operation on an
  artwork's reports takes a received message back.
- A report only counts as received if all of its messages do, and can only be withdrawn if one of
  them is unsent.
- No link between lenders, artworks, changes and photos leads to something that has been removed.

Checked on every call:
- A message's real size is within the limit that was read, before the server is given any of it.
- A new report has no change that's in an earlier one, unless that was withdrawn.
- Each photo has the SHA-256 that it had when it was attached.

Only tested:
- Reading the server's limit, TLS and signing in, and the rest of the size estimate.
- Which changes go in a report, and what the messages hold: their numbers, total, text, list of
  photos and attachments. Python's mail parser reads back full-size ones.
- Saving and loading the register, and so that each message arrives just once through kills, power
  cuts, lost replies and two people sending at once.
- Notes, the other commands, and all that's printed.
