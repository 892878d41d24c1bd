import test_tabs { css, open_tab }

with test_tabs

test "each course opens on its first stretch" {
  tab = open_tab("/")
  expect tab.texts(css("figcaption span")) == ["2.0 km · flat · wide road", "14 km/h headwind"]
  tab.click("Col du Loup")
  expect tab.texts(css("figcaption strong")) == ["Valley Floor"]
}
