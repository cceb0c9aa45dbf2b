// Marks samples that have names to keep whole.

import breakpoints { break_offsets, html_break_offsets, mark }
import ./samples { expect_marked, expect_marked_by_both, expect_marked_html }

test "a listed name stays whole, and other runs are marked as before" {
  expect_marked("SyncWith·GitHubRepo OpenYouTube·Player", 12, ["GitHub"])
  expect break_offsets("SyncWithGitHubRepo OpenYouTubePlayer", 12, "<wbr>", ["GitHub"]) == [8, 30]
}

test "a name stays whole even if that takes more markers, or a last resort" {
  expect_marked("docs/using-·Wi-Fi-direct", 15, ["node.js", "Wi-Fi"])
  expect_marked("learn-·node.js-·quickly", 12, ["node.js", "Wi-Fi"])
  expect_marked("a\u{2060}·Wi-Fi·\u{2060}b", 5, ["Wi-Fi"])
}

test "every occurrence counts, however often the name is listed" {
  expect_marked("GitHubTo·GitHubTo·GitHub", 11, ["GitHub"])
  expect_marked("GitHubTo·GitHubTo·GitHub", 11, ["GitHub", "GitHub"])
  expect_marked("xy·a-a-a·zw", 5, ["a-a"])
}

test "another case, a breaking space and an empty name match nothing" {
  expect_marked("SyncWithGit·HubRepo", 12, ["github", "Git Hub", ""])
  expect_marked("SyncWithGit·HubRepo", 12, [])
  expect mark("SyncWithGitHubRepo", 12, "<wbr>") == "SyncWithGit<wbr>HubRepo"
  expect_marked("SyncWithGit·Hub Repo", 12, ["GitHub Repo", "GitHub "])
  expect_marked("SyncWithGit·Hub\u{200b}Repo", 12, ["GitHub\u{200b}Repo"])
  expect_marked_html("SyncWithGit·Hub<br>Repo", 12, names: ["GitHub Repo", "GitHubRepo"])
}

test "a name isn't found across a marker that's already there" {
  expect mark("SyncWithGitHub|Repo", 12, "|", ["GitHub|Repo", "GitHub|"]) == "SyncWithGit|Hub|Repo"
  expect_marked("é ab<wbr>SyncWith·GitHubRepo", 12, ["GitHub"])
}

test "the plain calls look in the text as it's written" {
  expect_marked("SyncWithGit·&#72;ubRepo", 12, ["GitHub"])
  expect_marked("SyncWith·Git&#72;ub·Repo", 12, ["Git&#72;ub"])
}

test "a name can start or end inside a unit" {
  expect_marked("SyncWith·GitHub\u{301}Repo", 12, ["GitHub"])
  expect_marked("abc·%20-th", 6, ["20-th"])
  expect_marked("SyncWithGit·Cafe\u{301}Repo", 12, ["GitCafé"])
}

test "a name stays whole inside quotes" {
  expect_marked_by_both(`open("SyncWithGit·HubRepo")`, 17)
  expect_marked_by_both(`open("SyncWith·GitHubRepo")`, 17, ["GitHub"])
}

test "the HTML calls look in the text that's shown" {
  expect_marked_html("SyncWith·<b>Git</b>&#72;ubRepo", 12, names: ["GitHub"])
  expect html_break_offsets("SyncWith<b>Git</b>&#72;ubRepo", 12, "<wbr>", ["GitHub"]) == [8]
}

test "a name is never read as HTML" {
  expect_marked_html("example.com/·AT&amp;T/support", 14, names: ["AT&T"])
  expect_marked_html("example.com/AT·&amp;T/support", 14, names: ["AT&amp;T"])
  expect_marked_html("example.com/·AT&amp;amp;T/s", 14, names: ["AT&amp;T"])
  expect_marked_html("SyncWith<b>Git</b>·HubRepo", 12, names: ["<b>Git</b>Hub"])
}

test "a name that's longer than the limit is split as if it weren't listed" {
  expect_marked("Git·Hub", 5, ["GitHub"])
  expect_marked("a·GitHub·b", 6, ["GitHub"])
  expect_marked("Abstract·SingletonProxy·Factory", 15, ["AbstractSingletonProxyFactory"])
  expect_marked("SyncWith·GitHubRepo", 12, ["SyncWithGitHubRepo", "GitHub"])
  expect_marked("a%20·-th", 5, ["20-th"])
}

test "overlapping names stay whole if they fit together, and otherwise the earlier one does" {
  expect_marked("My·GitHubSpot·App", 10, ["GitHub", "HubSpot"])
  expect_marked("GitHub·Spot", 8, ["GitHub", "HubSpot"])
  expect_marked("Wi-FiDirect·Play", 12, ["Wi-Fi", "Wi-FiDirect", "DirectPlay"])
  expect_marked("GitHub·SpotX", 9, ["GitHub", "HubSpot", "SpotX"])
}

test "a name can have a no-break space, but a word that fits comes first" {
  expect_marked("get␣·Visual␣Studio␣·now", 14, ["Visual␣Studio"])
  expect_marked("myVisual␣·StudioCode", 14, ["Visual␣Studio"])
  expect_marked("myVisual␣Studio·CodeInsiders", 16, ["Visual␣Studio"])
  expect_marked("get␣Visual␣·Studio␣now", 14, ["Visual Studio"])
}
