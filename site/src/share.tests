import test_tabs { css, wait }
import ./helpers { copy_address, hop, keep, link_to, open_elsewhere, open_menu, play_hop, text_of }

with test_tabs

test "the link of a win holds that run, and not her best or her rival" {
  set_time_limit(3m)
  tab = open_menu()
  keep(tab, :clover, hop(54))
  tab.click("Play Clover")
  play_hop(tab, 60)
  expect not tab.is_visible("Link copied")
  address = copy_address(tab)
  expect tab.is_visible("Link copied") and address == link_to(:clover, hop(60))

  friend = open_elsewhere(address)
  expect text_of(friend, "h1, #earned, #verdict") == "A friend's run|Reached the axle in 0:06.5"
  expect not friend.is_visible("Copy link")
  friend.close()

  tab.click("Start over")
  expect not tab.is_visible("Link copied")
  wait(6s)
  tab.press("v")
  expect not tab.is_visible("Copy link")
  tab.click("All drums")
  tab.click("Watch a bee do it")
  expect not tab.is_visible("Copy link")
  tab.click("All drums")
  tab.click("Watch your best")
  expect not tab.is_visible("Link copied")
  expect copy_address(tab) == link_to(:clover, hop(54))
}

type Refusing {}

Refusing is Copier {
  fn put(self, _text: Text) -> Copier.put { :refused }
}

test "if the browser won't copy the link, it's shown to copy by hand" with Copier = Refusing {} {
  set_time_limit(3m)
  tab = open_menu()
  keep(tab, :clover, hop(54))
  tab.click("Watch your best")
  tab.press_in("Copy link", "enter")
  field = css("dialog textarea")
  expect tab.value(field).starts_with("http") and tab.is_focused(field)
  expect tab.value(field).ends_with(link_to(:clover, hop(54))) and not tab.is_visible("Link copied")
  tab.press("escape")
  expect tab.count(css("dialog")) == 0 and tab.is_focused("Copy link")
}
