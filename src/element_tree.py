"""The Python side of element_tree.stet."""
import re
from xml.etree import ElementTree

from stet import Attribute, BadXml, Element

ENCODING_DECLARATION = re.compile(rb"""<\?xml[^>]*?\sencoding\s*=\s*["']([\w.-]+)["']""")

# Windows programs say EUC-KR when they write CP949, which adds the syllables that EUC-KR lacks.
KOREAN_ENCODINGS = {b"euc-kr", b"cp949", b"ks_c_5601-1987"}


class TreeBuilder(ElementTree.TreeBuilder):
    def doctype(self, name, public_id, system_id):
        # A DOCTYPE can define entities, which can make a small file expand enormously.
        raise BadXml("a DOCTYPE isn't allowed")


def decoded(document):
    """Decodes the older Korean encodings, which ElementTree can't do itself."""
    declaration = ENCODING_DECLARATION.match(document)
    if declaration and declaration[1].lower() in KOREAN_ENCODINGS:
        return document.decode("cp949")
    return document


def parse(document):
    try:
        root = ElementTree.fromstring(decoded(document), ElementTree.XMLParser(target=TreeBuilder()))
    except (ElementTree.ParseError, LookupError, ValueError) as error:  # The last two are about encodings.
        raise BadXml(str(error))

    elements = []
    waiting = [(0, root)]
    while waiting:
        depth, element = waiting.pop()
        attributes = [Attribute(name, value) for name, value in element.attrib.items()]
        text = (element.text or "") + "".join(child.tail or "" for child in element)
        elements.append(Element(depth, element.tag, attributes, text))
        waiting.extend((depth + 1, child) for child in reversed(element))
    return elements
