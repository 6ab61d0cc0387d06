// Rules that apply only `as directive` or `in HOST`.
import io
import server/scenarios { CommandResult, read_file, run_command, write_file }
import ../main { refused_run, with_etc, with_tool }
import ./refusals { never_closed, refusal_note, spans_lines }

test "a rule with a place leaves its key alone elsewhere" with scenarios {
  with_tool(() => {
    write_file(
      "table",
      """
        hot_standby replica in wal_level
        archive replica in wal_level  # also gone
        wal_keep_segments wal_keep_size as directive
        """,
    )
    write_file(
      "t/a.conf",
      """
        wal_level = hot_standby  # or archive
        hot_standby = on
        wal_keep_segments=64
        label = wal_keep_segments archive
        """,
    )
    write_file("t/b.conf", "hot_standby = on\n[wal_keep_segments]\nwal_level = 'archive'\n")
    out_of_place = io.stat("t/b.conf")
    (command, verb) = each(("table t", "would rewrite"), ("--write table t", "rewrote"))
    expect run_command(command) == CommandResult {
      stdout: "t/a.conf:1: hot_standby -> replica\nt/a.conf:3: wal_keep_segments -> wal_keep_size\n",
      stderr: "{verb} 2 keys in 1 file\n",
    }

    expect io.stat("t/b.conf") == out_of_place and not io.exists("t/b.conf.bak")
  })
}

test "a key that's out of place isn't in doubt, but counts toward the other refusals"
    with scenarios {
  with_tool(() => {
    write_file("table", "ssl tls as directive\n")
    write_file("t/a.conf", "banner \"one\ntwo\";\nlisten 443 ssl;\n")
    write_file("t/b.conf", "owner O'Brien ssl O'Neil\nssl on\n")
    write_file("t/c.conf", "listen 443 ssl;\nbanner \"one\n")
    expect run_command("table t") == CommandResult {
      exit_code: 1,
      stdout: "t/b.conf:2: ssl -> tls\n",
      stderr: refusal_note("t/a.conf:1", spans_lines)
        + refusal_note("t/c.conf:2", never_closed)
        + "would rewrite 1 key in 1 file, with 2 errors\n",
    }
  })
}

test "a key gets the replacement for its place, by its directive's new name" with scenarios {
  with_tool(() => {
    write_file(
      "table",
      """
        ssl tls as directive
        ssl secure in bind
        spdy http2 in bind
        listen bind as directive
        log log_file
        """,
    )
    before = """
      server \{ listen 443 ssl spdy; ssl on; }
      bind 8443 spdy;
      set $a $\{ssl} ssl listen log;
      location / \{ root x; } ssl off;
      ssl ssl;
      """
    write_file("t/site.conf", before)
    expect run_command("--write table t") == CommandResult {
      stdout: """
        t/site.conf:1: listen -> bind
        t/site.conf:1: ssl -> secure
        t/site.conf:1: spdy -> http2
        t/site.conf:1: ssl -> tls
        t/site.conf:2: spdy -> http2
        t/site.conf:3: log -> log_file
        t/site.conf:4: ssl -> tls
        t/site.conf:5: ssl -> tls

        """,
      stderr: "rewrote 8 keys in 1 file\n",
    }

    expect read_file("t/site.conf.bak") == before
    expect read_file("t/site.conf") == """
      server \{ bind 443 secure http2; tls on; }
      bind 8443 http2;
      set $a $\{ssl} ssl listen log_file;
      location / \{ root x; } tls off;
      tls ssl;
      """
    expect run_command("--write table t") == CommandResult { stderr: "rewrote 0 keys in 0 files\n" }
  })
}

test "two keys may swap in different places, in statements that span lines" with scenarios {
  with_tool(() => {
    write_file("table", "Old New as directive\nyes no in A\nno yes in B\n")
    write_file(
      "t/a.conf",
      """
        <Old yes>
        A yes \\\r
          Old yes no
        B no # goes on? \\
        Old no
        A "x;" /* ;
         */ yes
        /* c */ Old
        </Old>
        B
          no
        """,
    )
    expect run_command("--comments c table t") == CommandResult {
      stdout: """
        t/a.conf:1: Old -> New
        t/a.conf:2: yes -> no
        t/a.conf:3: yes -> no
        t/a.conf:4: no -> yes
        t/a.conf:5: Old -> New
        t/a.conf:7: yes -> no
        t/a.conf:8: Old -> New
        t/a.conf:9: Old -> New

        """,
      stderr: "would rewrite 8 keys in 1 file\n",
    }
  })
}

test "a table is refused if its places aren't understood, or its rules clash" with scenarios {
  with_etc(() => {
    (text, message) = each(
      (
        "ssl tls as directive\nspdy http2 as value\n",
        "table:2: expected an old key and its replacement",
      ),
      (
        "log log_file\nssl tls as directive\nssl secure in listen\nssl tls\n",
        "table:4: ssl already has a replacement, on line 2",
      ),
      (
        "spdy h2 in listen\nh2 quic as directive\nh2 http2 in listen\n",
        "table:1: the replacements form a chain: spdy -> h2 -> http2",
      ),
      (
        "log log_file\nspdy http2 in listen\nlisten bind as directive\n",
        `table:2: listen is renamed to bind, so write "in bind"`,
      ),
    )

    write_file("table", text)
    expect run_command("table etc") == refused_run(message)
  })
}
