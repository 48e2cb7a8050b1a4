// The viewer's latest shower, while it waits to fall. It has changed nothing on the ground yet, so
// it can be taken back without turning any father round or unpouring any water.
import shading { Vec2 }
import ../rules/memory { PoolId }
import ./day { ticks_per_second }

pub const cloud_ticks = 5 * ticks_per_second

// Where a shower falls, and the number of the pool that it opens or refills there.
pub data Site { pool: PoolId, at: Vec2 }

pub data Cloud { site: Site, ticks_left: Int = cloud_ticks } where 0 < ticks_left <= cloud_ticks
