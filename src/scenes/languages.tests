// The words, strings and comments of real configuration files, in each style of comment.
import server/scenarios { CommandResult, read_file, run_command, write_file }
import ../main { with_tool }

// In these samples, KEY marks each place where a key has to be rewritten.
const nginx_sample = """
  # This site's ssl settings
  server \{
    listen 443;
    KEY on;  # "ssl" isn't needed behind a proxy
    ssl_certificate /etc/ssl/site.pem;
    include conf.d/*.conf;
    add_header X-Note "it's \\"ssl\\" only";
    location ~ ^/(a|b)$ \{ KEY off; return 200 'no
      ssl here'; }
  }
  """

const bind_sample = """
  /* Don't turn ssl off.
   * See "ssl" in the manual. */
  options \{
    directory "/var/cache/ssl";  // ssl's own folder
    KEY yes;  # ssl
  };
  """

const ini_sample = """
  \u{feff}; Don't turn ssl off.\r
  [client]\r
  owner = O'Brien\r
  KEY=true ; "ssl"\r
  banner = 'ssl; only'\r
  """

test "a file for nginx, BIND or an INI reader is migrated" with scenarios {
  with_tool(() => {
    (options, sample) = each(
      ("--comments hash --long-strings", nginx_sample),
      ("--comments c", bind_sample),
      ("--comments ini", ini_sample),
    )

    write_file("t/a", sample.replace("KEY", "ssl"))
    expect run_command("--write {options} table t").exit_code == 0
    expect read_file("t/a") == sample.replace("KEY", "tls")
  })
}

test "--comments says which comments the files have" with scenarios {
  with_tool(() => {
    write_file("t/a", "// ssl\n; log\n# ssl\n")
    expect run_command("table t").stdout == "t/a:1: ssl -> tls\nt/a:2: log -> log_file\n"
    expect run_command("--comments c table t").stdout == "t/a:2: log -> log_file\n"
    expect run_command("--comments ini table t").stdout == "t/a:1: ssl -> tls\n"
    expect run_command("--comments lua table t").exit_code == 2
  })
}

test "a table and a file may each have a byte-order mark and CRLF" with scenarios {
  with_tool(() => {
    write_file("table", "\u{feff}# Version 2\r\nssl tls\r\nlog log_file\r\n")
    write_file(
      "t/my.cnf",
      "\u{feff}ssl=on\r\n; don't log this\r\n[log]\r\nbanner = 'ssl; only' log ; ssl\r\n",
    )
    expect run_command("--comments ini table t") == CommandResult {
      stdout: "t/my.cnf:1: ssl -> tls\nt/my.cnf:3: log -> log_file\nt/my.cnf:4: log -> log_file\n",
      stderr: "would rewrite 3 keys in 1 file\n",
    }
  })
}

test "a key is a whole word in a URL, braces or a closing tag, but not in a path or an address"
    with scenarios {
  with_tool(() => {
    write_file(
      "t/a",
      """
        root /etc/ssl ssl/a C:\\ssl;
        proxy ssl://host;
        <ssl/>
        set $ssl $\{ssl};
        mail ssl@example.org
        </ssl>

        """,
    )
    expect run_command("table t") == CommandResult {
      stdout: "t/a:2: ssl -> tls\nt/a:4: ssl -> tls\nt/a:6: ssl -> tls\n",
      stderr: "would rewrite 3 keys in 1 file\n",
    }
  })
}
