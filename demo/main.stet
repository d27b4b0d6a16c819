// A playlist that's rearranged while it plays.

import splicelist { CursorId, ListId, Store }

data Song { title: Text, seconds: Int }

fn show(songs: Store<Song>, name: Str, list: ListId<Song>) {
  Console.print("{name}: {songs.values(list).map(song => copy song.title).join(", ")}")
}

fn play_next(edit songs: Store<Song>, player: CursorId<Song>) {
  if songs.step(player) is some(item) and songs.get(item) is some(song) {
    Console.print("playing {song.title}")
  } else {
    Console.print("nothing left to play")
  }
}

fn main() {
  var songs = Store<Song>.new()
  queue = songs.new_list()
  dawn = songs.insert(Song { title: "Dawn", seconds: 200 }, :back(queue))
  noon = songs.insert(Song { title: "Noon", seconds: 310 }, :back(queue))
  dusk = songs.insert(Song { title: "Dusk", seconds: 150 }, :back(queue))

  album = songs.new_list()
  rain = songs.insert(Song { title: "Rain", seconds: 240 }, :back(album))
  hail = songs.insert(Song { title: "Hail", seconds: 90 }, :back(album))
  snow = songs.insert(Song { title: "Snow", seconds: 180 }, :back(album))

  player = songs.open_cursor(queue)
  play_next(edit songs, player)

  // Two songs of the album jump the queue.
  songs.splice(rain, hail, :before(noon))
  show(songs, "queue", queue)

  // The song that's playing is removed, and so is the one after it. The player carries on.
  _ = songs.remove(dawn)
  _ = songs.remove(rain)
  play_next(edit songs, player)

  songs.splice(hail, dusk, :before(noon)) catch reason { Console.print("refused: {reason}") }

  // Save all that follows this song for later, with the rest of the album, shortest first.
  later = songs.split(:after(hail))
  songs.join(later, album)
  songs.sort(later, (a, b) => a.seconds < b.seconds)
  show(songs, "later", later)
  play_next(edit songs, player)

  // The handle still finds its song, after a join and a sort.
  songs.splice(snow, snow, :back(queue))
  play_next(edit songs, player)
}
