// Telling who sent a request from its token.
part of access

// In order of rank, since the library knows a role by its number.
pub type Role = client | preparer

data SignIn is Row { sign_in_id: Uuid }

// A client is known by an id that lasts only as long as their token. Each transaction looks it up
// again, so a slow request can't outlive the token that it came with.
pub fn sign_in(request: http.SignInRequest, preparers: config.Tokens) -> auth.SignIn<Text> {
  proof = auth.verify_token(request.bearer(), preparers)
  if proof is not none { return auth.by_proof(proof, Int(Role.preparer)) }

  auth.by_hash(request.bearer(), hash => {
    found = Clients.whole().find_by_token<SignIn>("token_hash", hash) else return :unknown
    :found("{found.sign_in_id}", Int(Role.client))
  })
}
