stet 55 sha384:26ddffcae810c9e652173bd82c143449b901fbec22662ef3d37be99e9c436ea6b13803723d2f2c6d0cbd96cded67af8a

// All that this program may access. If its code needs more, stet check says what to add.
limits src/main.stet
  may connect to $SMTP_SERVER
  may read args, /etc/localtime, /usr/share/zoneinfo
  may edit $CONDITION_DATA, $HOME/.local/share/condition-reports, $TMPDIR, /tmp
  may run anything  // The editor is whatever VISUAL or EDITOR names.
  only src/store, src/notes may use files except files.read
  only src/notes may use programs
  only src/mailer may use settings.Secret.expose
