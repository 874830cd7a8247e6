// What the panels show of the world. It's copied out after each frame.
import ../companion { Portrait }
import ../rules/census { Census }
import ../world { World }
import ./controls

pub var latest_census: Census? = none
pub var portrait: Portrait? = none
pub var has_sown = false

// The day that the map shows, which is the album's nearest to the one that it's asked for. It's
// none for today.
pub var mapped_day: Size? = none

pub fn update(world: World) {
  @mapped_day = if controls.past_day is some(day) { world.album.page(day)?.day } else { none }
  @latest_census = Census(world.wetland)
  @portrait = world.portrait()
  @has_sown = @has_sown or world.wetland.pasture.has_sweet_grass()
}
