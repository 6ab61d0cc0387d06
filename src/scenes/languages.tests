// The words, strings and comments of real configuration files, in each style of comment.
import server/scenarios { read_file, run_command, write_file }
import ../main { with_tool }

// In these samples, KEY marks each place where a key has to be rewritten.
const nginx_sample = """
  # This site's ssl settings
  server \{
    listen 443;
    KEY on;  # "ssl" isn't needed behind a proxy
    ssl_certificate /etc/ssl/site.pem;
    include conf.d/*.conf;
    add_header X-Note "it's \\"ssl\\" only";
    location ~ ^/(a|b)$ \{ KEY off; return 200 'no
      ssl here'; }
  }
  """

const bind_sample = """
  /* Don't turn ssl off.
   * See "ssl" in the manual. */
  options \{
    directory "/var/cache/ssl";  // ssl's own folder
    KEY yes;  # ssl
  };
  """

const ini_sample = """
  \u{feff}; Don't turn ssl off.\r
  [client]\r
  owner = O'Brien\r
  KEY=true ; "ssl"\r
  banner = 'ssl; only'\r
  """

test "a file for nginx, BIND or an INI reader is migrated" with scenarios {
  with_tool(() => {
    (options, sample) = each(
      ("--comments hash --long-strings", nginx_sample),
      ("--comments c", bind_sample),
      ("--comments ini", ini_sample),
    )

    write_file("t/a", sample.replace("KEY", "ssl"))
    expect run_command("--write {options} table t").exit_code == 0
    expect read_file("t/a") == sample.replace("KEY", "tls")
  })
}

test "--comments says which comments the files have" with scenarios {
  with_tool(() => {
    write_file("t/a", "// ssl\n; log\n# ssl\n")
    expect run_command("table t").stdout == "t/a:1: ssl -> tls\nt/a:2: log -> log_file\n"
    expect run_command("--comments c table t").stdout == "t/a:2: log -> log_file\n"
    expect run_command("--comments ini table t").stdout == "t/a:1: ssl -> tls\n"
    expect run_command("--comments lua table t").exit_code == 2
  })
}
