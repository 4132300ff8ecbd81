import codec
import test_tabs { css }
import server/scenarios { anonymous }
import ./account { joined }
import ./main { play }
import ./shelter { open_shelter }

pub fn tiny_photo() -> Upload<5_000_000> {
  bytes = codec.from_base64("R0lGODlhAQABAIAAAAAAAP///yH5BAEAAAAALAAAAAABAAEAAAIBRAA7") else never
  Upload { client_file_name: "pet.gif", client_content_type: "image/gif", bytes }
}

test "a photo is shown only to those who have a role" with scenarios, test_tabs {
  play(() => {
    shelter = open_shelter()
    tab = shelter.supervisor.open_tab("/animals/{shelter.animal(:mochi)}")
    tab.add_file("pet.gif", "image/gif", tiny_photo().bytes)
    tab.type(css("input[type=file]"), "pet.gif")
    address = tab.attribute(css("img.portrait"), "src") else panic("there's no photo")
    expect shelter.supervisor.get(address).bytes() == tiny_photo().bytes
    expect joined("mal").get(address).status() == 403 and anonymous().get(address).status() == 401
  })
}

test "a file that only claims to be a picture is refused" with scenarios {
  play(() => {
    shelter = open_shelter()
    fake = Upload { ..tiny_photo(), bytes: concat(["<script>"]) }
    expect shelter.supervisor.send(Server.photos.set(shelter.animal(:mochi), fake)) fails e
      and e.message.starts_with("Choose a JPEG")
  })
}

test "a photo can have up to 5 MB" with scenarios {
  set_time_limit(2m)
  play(() => {
    (shelter, size) = (open_shelter(), each(5_000_000, 5_000_001))
    var photo = tiny_photo()
    photo.bytes.grow_by(size - photo.bytes.size, 0)
    reply = shelter.supervisor.post_call(Server.photos.set(shelter.animal(:mochi), photo))
    expect (reply.status() == 200) == (size == 5_000_000)
  })
}
