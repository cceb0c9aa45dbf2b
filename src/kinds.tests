import ./units

fn kind(token: Str) -> Kind { of_run(units.split(token)) }

test kind {
  "https://example.com"                => :web_address
  "https://ann@example.com"            => :web_address
  "(WWW.example.com),"                 => :web_address
  "„www.example.com“"                  => :web_address
  "¿›ann@example.com‹?"                => :email_address
  "example.com:8080/docs"              => :web_address
  "example.com/@ann.lee"               => :web_address
  "https:&#x2F;&#x2F;example.com"      => :web_address
  "ann.lee+news@example.co.uk"         => :email_address
  "&lt;ann@example.com&gt;."           => :email_address
  "«&nbsp;ann@example.com&nbsp;»"      => :email_address
  "mailto:ann@example.com?subject=a/b" => :email_address
  "/usr/local/bin"                     => :path
  "../src/main.c"                      => :path
  ".cache.old/fonts"                   => :path
  "v1.2/notes"                         => :path
  "conf.d/site"                        => :path
  "v1.20/notes"                        => :path
  "node_modules/@types/index.ts"       => :path
  `C:\Users\ann`                       => :path
  "parseHttpHeader"                    => :identifier
  "MAX_RETRY_COUNT"                    => :identifier
  "dry-run"                            => :identifier
  "a&regName"                          => :identifier
  "std::vector"                        => :identifier
  "java.util.List"                     => :identifier
  "großeÄnderung"                      => :identifier
  "Donaudampfschiff."                  => :other
  "9f86d081884c7d65"                   => :other
  "@ann"                               => :other
  "..."                                => :other
  ""                                   => :other
}
