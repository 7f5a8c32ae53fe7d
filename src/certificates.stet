// The route by which tellers certify what they counted in the lobbies.
import json { Json }
import sql { Row }
import server/db { Tx }
import server/http
import server/verbs { Verbs }
import ./access { Certificates, Teller }
import ./ballots { Totals }
import ./ledger

pub fn add_routes(edit router: http.Router<Text>) {
  router.change("PUT /divisions/:id/certificate", give_certificate)
}

fn give_certificate(teller: Teller, edit tx: Tx, id: Int, counted: Totals) {
  ledger.update(edit tx, id, teller.officer.person, (division, actor, now) => {
    division.certify(actor, counted, now)
  })
}

pub data Certifier { teller_id: Int, name: Text }
pub Certifier is Json
pub Certifier is Row

// It's none for a division without terms. Fails with 404 if there's no such division.
pub fn certified_by(
  edit tx: Tx,
  visible: sql.Rows<Certificates>,
  division_id: Int,
) -> List<Certifier>? {
  if not access.has_terms(edit tx, division_id) { return none }
  tx.all<Certifier>("select * from {visible} where division_id = {division_id} order by teller_id")
}
