// Reading certificates, for their customers and for the lab.
import format
import json { Json }
import server/http { MaybeStaff, Request }
import server/verbs { Verbs }
import ./access
import ./state { Certificate, Issued, database }

pub fn add_routes(edit router: http.Router<Text>) {
  router.read("GET /api/certificates/:number", show_json)
}

pub data CertificateView { number: Int, instrument_id: Text, contents: format.Flat<Certificate> }
pub CertificateView is Json

pub fn view(number: Int, instrument_id: Str, certificate: Certificate) -> CertificateView {
  CertificateView { number, instrument_id, contents: format.Flat(certificate) }
}

fn find(caller: MaybeStaff<Text>, request: Request, number: Int) -> Issued {
  database.read(request, state => access.viewer_for(caller).found(state.certificates.get(number)))
}

fn show_json(caller: MaybeStaff<Text>, request: Request, number: Int) -> CertificateView {
  issued = find(caller, request, number)
  view(number, issued.instrument_id, issued.certificate)
}
