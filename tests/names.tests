// Marks samples that have names to keep whole. Each is given with a "·" at every expected break.

import breakpoints { break_offsets, html_break_offsets, mark, mark_html }

// In these, "␣" is a no-break space.
fn spaced(text: Str) -> Text { text.replace("␣", "\u{a0}") }

fn check(expected: Str, limit: Int, names: [Text]) {
  (text, marked) = (spaced(expected).replace("·", ""), spaced(expected).replace("·", "<wbr>"))
  expect mark(text, limit, "<wbr>", names.map(spaced)) == marked
  expect mark(text, limit, "<wbr>", names.map(spaced).reversed()) == marked
  expect mark(marked, limit, "<wbr>", names.map(spaced)) == marked
}

fn check_html(expected: Str, limit: Int, names: [Text]) {
  marked = expected.replace("·", "<wbr>")
  expect mark_html(expected.replace("·", ""), limit, "<wbr>", names) == marked
  expect mark_html(marked, limit, "<wbr>", names) == marked
}

test "a listed name stays whole, and other runs are marked as before" {
  check("SyncWith·GitHubRepo OpenYouTube·Player", 12, ["GitHub"])
  expect break_offsets("SyncWithGitHubRepo OpenYouTubePlayer", 12, "<wbr>", ["GitHub"]) == [8, 30]
}

test "a name stays whole even if that takes more markers, or a last resort" {
  check("docs/using-·Wi-Fi-direct", 15, ["node.js", "Wi-Fi"])
  check("learn-·node.js-·quickly", 12, ["node.js", "Wi-Fi"])
  check("a\u{2060}·Wi-Fi·\u{2060}b", 5, ["Wi-Fi"])
}

test "every occurrence counts, however often the name is listed" {
  check("GitHubTo·GitHubTo·GitHub", 11, ["GitHub"])
  check("GitHubTo·GitHubTo·GitHub", 11, ["GitHub", "GitHub"])
  check("xy·a-a-a·zw", 5, ["a-a"])
}

test "another case, a breaking space and an empty name match nothing" {
  check("SyncWithGit·HubRepo", 12, ["github", "Git Hub", ""])
  check("SyncWithGit·HubRepo", 12, [])
  expect mark("SyncWithGitHubRepo", 12, "<wbr>") == "SyncWithGit<wbr>HubRepo"
  check("SyncWithGit·Hub Repo", 12, ["GitHub Repo", "GitHub "])
  check("SyncWithGit·Hub\u{200b}Repo", 12, ["GitHub\u{200b}Repo"])
  check_html("SyncWithGit·Hub<br>Repo", 12, ["GitHub Repo", "GitHubRepo"])
}

test "a name isn't found across a marker that's already there" {
  expect mark("SyncWithGitHub|Repo", 12, "|", ["GitHub|Repo", "GitHub|"]) == "SyncWithGit|Hub|Repo"
  check("é ab<wbr>SyncWith·GitHubRepo", 12, ["GitHub"])
}

test "the plain calls look in the text as it's written" {
  check("SyncWithGit·&#72;ubRepo", 12, ["GitHub"])
  check("SyncWith·Git&#72;ub·Repo", 12, ["Git&#72;ub"])
}

test "a name can start or end inside a unit" {
  check("SyncWith·GitHub\u{301}Repo", 12, ["GitHub"])
  check("abc·%20-th", 6, ["20-th"])
  check("SyncWithGit·Cafe\u{301}Repo", 12, ["GitCafé"])
}

test "a name stays whole inside quotes" {
  check(`open("SyncWithGit·HubRepo")`, 17, [])
  check_html(`open("SyncWithGit·HubRepo")`, 17, [])
  check(`open("SyncWith·GitHubRepo")`, 17, ["GitHub"])
  check_html(`open("SyncWith·GitHubRepo")`, 17, ["GitHub"])
}

test "the HTML calls look in the text that's shown" {
  check_html("SyncWith·<b>Git</b>&#72;ubRepo", 12, ["GitHub"])
  expect html_break_offsets("SyncWith<b>Git</b>&#72;ubRepo", 12, "<wbr>", ["GitHub"]) == [8]
}

test "a name is never read as HTML" {
  check_html("example.com/·AT&amp;T/support", 14, ["AT&T"])
  check_html("example.com/AT·&amp;T/support", 14, ["AT&amp;T"])
  check_html("example.com/·AT&amp;amp;T/s", 14, ["AT&amp;T"])
  check_html("SyncWith<b>Git</b>·HubRepo", 12, ["<b>Git</b>Hub"])
}

test "a name that's longer than the limit is split as if it weren't listed" {
  check("Git·Hub", 5, ["GitHub"])
  check("a·GitHub·b", 6, ["GitHub"])
  check("Abstract·SingletonProxy·Factory", 15, ["AbstractSingletonProxyFactory"])
  check("SyncWith·GitHubRepo", 12, ["SyncWithGitHubRepo", "GitHub"])
  check("a%20·-th", 5, ["20-th"])
}

test "overlapping names stay whole if they fit together, and otherwise the earlier one does" {
  check("My·GitHubSpot·App", 10, ["GitHub", "HubSpot"])
  check("GitHub·Spot", 8, ["GitHub", "HubSpot"])
  check("Wi-FiDirect·Play", 12, ["Wi-Fi", "Wi-FiDirect", "DirectPlay"])
  check("GitHub·SpotX", 9, ["GitHub", "HubSpot", "SpotX"])
}

test "a name can have a no-break space, but a word that fits comes first" {
  check("get␣·Visual␣Studio␣·now", 14, ["Visual␣Studio"])
  check("myVisual␣·StudioCode", 14, ["Visual␣Studio"])
  check("myVisual␣Studio·CodeInsiders", 16, ["Visual␣Studio"])
  check("get␣Visual␣·Studio␣now", 14, ["Visual Studio"])
}
