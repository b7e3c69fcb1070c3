// The people and the sign that most scenes begin with.
import server/scenarios { TestClient }
import ./people { invited }
import ./records { LineEntry, SignRecord }
import ./signs

// Kwame is a painter, and Ama is a customer who has one sign.
pub data Shop { kwame: TestClient, ama: TestClient, ama_id: Text, sign_id: Text }

pub fn chop_bar(customer_id: Str) -> SignRecord {
  SignRecord {
    customer_id: Text(customer_id),
    name: "Chop bar",
    place: "Kaneshie Market",
    lines: [
      LineEntry { text: "AMA CHOP BAR", room: 16 },
      LineEntry { text: "FUFU GH₵9", room: 12 },
      LineEntry { text: "CALL 024 555 0192", room: 20 },
    ],
  }
}

pub fn open_shop() -> Shop {
  ((kwame, _), (ama, ama_id)) = (invited("kwame", :painter), invited("ama"))
  sign_id = kwame.send(Server.records.add(chop_bar(ama_id)))
  Shop { kwame, ama, ama_id, sign_id }
}

pub fn Shop.sign_says(self) -> List<Text> {
  @kwame.send(Server.signs.one(@sign_id)).lines.map(line => copy line.text)
}
