import shading { vec2 }
import test_tabs
import ../helpers { color_of, is_clear, open_paused }
import ../rules/continent
import ../session { Session }

with test_tabs

test "the map has sea, lakes, green country, desert and snowy peaks where the rules have them" {
  set_time_limit(20m)
  (tab, visit) = (open_paused(), Session())
  across_the_lakes = List.filled_by(60, k => vec2(2700 + F32(k) * 8, 1050))
  open_lake = across_the_lakes.first_where(at => continent.inland(at) < -30 and is_clear(visit, at))
    else panic("no lake is clear")
  (sea, lake) = (color_of(tab, vec2(700, 3300)), color_of(tab, open_lake))
  expect sea.b > sea.r and lake.b > lake.r + 15
  across_the_desert = List.filled_by(20, k => vec2(1400 + F32(k) * 8, 2620))
  open_sand =
    across_the_desert.first_where(at => is_clear(visit, at)) else panic("no sand is clear")
  (country, desert) = (color_of(tab, vec2(2420, 3360)), color_of(tab, open_sand))
  expect country.g > country.r and country.g > country.b + 25
  expect desert.r > desert.g > desert.b + 15
  expect color_of(tab, vec2(880, 620)).b > 200
}
