// A test's tab can't lose the focus while it's showing, so this only sees what the page listens
// for.

test "the page listens for a window that loses the focus, as well as a tab that's hidden" {
  await wait_until_away()
  expect Window.wait_for.calls[0].args.names == ["blur", "visibilitychange"]
}
