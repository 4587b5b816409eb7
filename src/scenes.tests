// The people and the changeover that the scenes share.
import test_tabs { BrowserTab, css }
import server/scenarios { TestClient }
import ../share/examples { merger }
import ./board { Board }
import ./changeovers
import ./people { invited }
import ./team

// Lena leads. Ann is from North, and Bo is from South.
pub data Crew {
  id: Text,
  lena: TestClient,
  ann: TestClient,
  bo: TestClient,
  lena_id: Text,
  ann_id: Text,
  bo_id: Text,
}

pub fn gathered() -> Crew {
  ((lena, lena_id), (ann, ann_id), (bo, bo_id)) =
    (invited("Lena", :lead), invited("Ann"), invited("Bo"))
  id = lena.send(Server.changeovers.create(merger()))
  lena.send(Server.team.place(id, ann_id, :first))
  lena.send(Server.team.place(id, bo_id, :second))
  Crew { id, lena, ann, bo, lena_id, ann_id, bo_id }
}

pub fn Crew.board(self) -> Board { @lena.send(Server.board.get(@id)) }

pub fn Crew.open(self, person: TestClient, tab: Str) -> BrowserTab {
  person.open_tab("/changeovers/{@id}?tab={tab}")
}

// The text of each element that matches. A time has a narrow space, which this makes a plain one.
pub fn words(tab: BrowserTab, selector: Str) -> List<Text> {
  tab.texts(css(selector)).map(text => text.replace("\u{202f}", " "))
}
