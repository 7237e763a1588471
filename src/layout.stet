// The frame around every page. It loads nothing else, so a page still reads well once it's saved.
import markup

const style: Html = embed "style.html"

pub fn framed(lab_name: Str, title: Str, body: Html) -> Html {
  """
    <!doctype html>
    <html lang="en">
    <meta charset="utf-8">
    <meta name="viewport" content="width=device-width, initial-scale=1">
    <title>{title} · {lab_name}</title>
    {style}
    <header>{lab_name}</header>
    <main><h1>{title}</h1>{body}</main>
    </html>
    """
}
