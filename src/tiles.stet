// Keeps the tiles of a sheet's ink, each under a number.

pub const tile_width = 64
pub const tile_height = 16

// A word for each row, whose lowest bit is the leftmost pixel.
pub type Tile = [u64; tile_height]

// The numbers of the two tiles that many places share.
pub const clean: u32 = 0
pub const solid: u32 = 1

// Tiles are kept in small blocks of one size, so that any sheet can reuse another's memory.
const block_size = 32

pub type Tiles { blocks: List<List<Tile>>, pub readonly all: ProofOnly<List<Tile>> }
  claim @all.size >= 2
  claim every row in 0..tile_height { @all[0][row] == 0 and @all[1][row] == ~u64(0) }
  claim @blocks.size == (@all.size + block_size - 1) / block_size
  claim every at, block in @blocks { block.size == min(@all.size - at * block_size, block_size) }
  claim every number, tile in @all { @blocks[number / block_size][number % block_size] == tile }

pub fn Tiles.new() -> Tiles {
  shared_tiles: List<Tile> = [[0; tile_height], [~u64(0); tile_height]]
  Tiles { all: proof_only(shared_tiles), blocks: [shared_tiles] }
}

pub inline fn Tiles.get(self, number: u32) -> read Tile {
  claim number < @all.size and result == @all[number]

  @blocks[number / block_size][number % block_size]
}

// Returns the tile's number. A tile that's stored twice in a row is kept only once.
pub inline fn Tiles.store(edit self, tile: Tile) -> u32 {
  claim (old @all).is_prefix_of(@all) and result < @all.size and @all[result] == tile

  count = (@blocks.size - 1) * block_size + @blocks[@blocks.size - 1].size
  if @get(u32(count - 1)) == tile { return u32(count - 1) }

  if count % block_size == 0 {
    @blocks.push([])
    @blocks[@blocks.size - 1].reserve(block_size)
  }

  @blocks[@blocks.size - 1].push(tile)
  @all = proof_only(@all + [tile])
  u32(count)
}
