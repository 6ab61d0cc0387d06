// Keys and HOSTs in any case, with --ignore-case.
import server/scenarios { CommandResult, read_file, run_command, write_file }
import ../main { refused_run, with_tool }
import ./refusals { in_doubt, never_closed, refusal_note, spans_lines }

test "--ignore-case matches keys and HOSTs in any case, and reports the file's spelling"
    with scenarios {
  with_tool(() => {
    write_file(
      "table",
      "KeepAlive TCPKeepAlive as directive\nwithout-password prohibit-password in PermitRootLogin\n",
    )
    write_file(
      "t/sshd_config",
      """
        KeepAlive yes
        keepalive yes  # Keepalive is old
        KEEPALIVE yes
        permitrootlogin Without-Password
        Banner keepalive without-password

        """,
    )
    expect run_command("--ignore-case table t") == CommandResult {
      stdout: """
        t/sshd_config:1: KeepAlive -> TCPKeepAlive
        t/sshd_config:2: keepalive -> TCPKeepAlive
        t/sshd_config:3: KEEPALIVE -> TCPKeepAlive
        t/sshd_config:4: Without-Password -> prohibit-password

        """,
      stderr: "would rewrite 4 keys in 1 file\n",
    }

    expect run_command("table t") == CommandResult {
      stdout: "t/sshd_config:1: KeepAlive -> TCPKeepAlive\n",
      stderr: "would rewrite 1 key in 1 file\n",
    }
  })
}

test "--ignore-case changes just the listed words, and the backup has the old spellings"
    with scenarios {
  with_tool(() => {
    write_file(
      "table",
      """
        MaxClients MaxRequestWorkers
        OldBlock NewBlock as directive
        Listen Bind as directive
        spdy http2 in Bind

        """,
    )
    before = """
      <oldblock a>
        maxclients 150
      </OLDBLOCK>
      LISTEN 443 SPDY
      bind 8443 Spdy
      Header "MAXCLIENTS" spdy oldblock

      """
    write_file("t/httpd.conf", before)
    expect run_command("--write --ignore-case table t") == CommandResult {
      stdout: """
        t/httpd.conf:1: oldblock -> NewBlock
        t/httpd.conf:2: maxclients -> MaxRequestWorkers
        t/httpd.conf:3: OLDBLOCK -> NewBlock
        t/httpd.conf:4: LISTEN -> Bind
        t/httpd.conf:4: SPDY -> http2
        t/httpd.conf:5: Spdy -> http2

        """,
      stderr: "rewrote 6 keys in 1 file\n",
    }

    expect read_file("t/httpd.conf.bak") == before
    expect read_file("t/httpd.conf") == """
      <NewBlock a>
        MaxRequestWorkers 150
      </NewBlock>
      Bind 443 http2
      bind 8443 http2
      Header "MAXCLIENTS" spdy oldblock

      """
    expect run_command("--write --ignore-case table t")
      == CommandResult { stderr: "rewrote 0 keys in 0 files\n" }
  })
}

// The last line has a Kelvin sign and a long s, which Unicode pairs with k and s.
test "--ignore-case pairs only A to Z, and only in whole words outside strings and comments"
    with scenarios {
  with_tool(() => {
    write_file("table", "ssl tls\nssl_key tls_key\nmask@2 mode\n")
    write_file(
      "t/a.conf",
      """
        SSL_Key /etc/SSL $SSL SSL_KEYS; // SSL
        /* Ssl */ sSL 'SSL';
        mask`2 mas\u{212a}@2 \u{17f}sl MASK@2

        """,
    )
    expect run_command("--ignore-case --comments c table t") == CommandResult {
      stdout: "t/a.conf:1: SSL_Key -> tls_key\nt/a.conf:2: sSL -> tls\nt/a.conf:3: MASK@2 -> mode\n",
      stderr: "would rewrite 3 keys in 1 file\n",
    }
  })
}

test "with --ignore-case, an old key in any case counts toward a refusal" with scenarios {
  with_tool(() => {
    write_file("table", "ssl tls\n")
    write_file("t/a.conf", "banner \"one\ntwo SSL\";\n")
    write_file("t/b.conf", "Ssl on\n")
    write_file("t/c.conf", "owner O'Brien SSL O'Neil\n")
    write_file("t/d.conf", "banner \"open\nSSL on\n")
    notes = refusal_note("t/c.conf:1", in_doubt) + refusal_note("t/d.conf:1", never_closed)
    expect run_command("--ignore-case table t") == CommandResult {
      exit_code: 1,
      stdout: "t/b.conf:1: Ssl -> tls\n",
      stderr: refusal_note("t/a.conf:1", spans_lines)
        + "{notes}would rewrite 1 key in 1 file, with 3 errors\n",
    }

    expect run_command("--ignore-case --long-strings table t") == CommandResult {
      exit_code: 1,
      stdout: "t/b.conf:1: Ssl -> tls\n",
      stderr: "{notes}would rewrite 1 key in 1 file, with 2 errors\n",
    }

    expect run_command("table t") == CommandResult { stderr: "would rewrite 0 keys in 0 files\n" }
  })
}

test "--ignore-case refuses a place in capitals, and rules that clash in another case"
    with scenarios {
  with_tool(() => {
    (text, message) = each(
      ("ssl tls AS DIRECTIVE\n", "table:1: expected an old key and its replacement"),
      ("ssl TLS\ntls secure\n", "table:1: the replacements form a chain: ssl -> TLS -> secure"),
      (
        "ssl tls\nkeepalive KeepAlive\n",
        "table:2: the replacements form a cycle: keepalive -> KeepAlive",
      ),
    )

    write_file("table", text)
    write_file("t/a.conf", "SSL on\n")
    expect run_command("--ignore-case table t") == refused_run(message)
  })
}

test "--help describes --ignore-case" with scenarios {
  with_tool(() => {
    expect run_command("--help").stdout.lines().any(line => {
      line.contains("--ignore-case") and line.contains("whatever the case")
    })
  })
}
