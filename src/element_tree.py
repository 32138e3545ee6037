"""The Python side of element_tree.stet."""
import codecs
import re
from xml.etree import ElementTree

from stet import Attribute, BadXml, Element

ENCODING_DECLARATION = re.compile(rb"""<\?xml[^>]*?\sencoding\s*=\s*["']([\w.-]+)["']""")


class TreeBuilder(ElementTree.TreeBuilder):
    def doctype(self, name, public_id, system_id):
        # A DOCTYPE can define entities, which can make a small file expand enormously.
        raise BadXml("a DOCTYPE isn't allowed")


def decoded(document):
    """Decodes what ElementTree can't: the older Korean encodings, and Unicode's by other names."""
    if document.startswith((codecs.BOM_UTF16_LE, codecs.BOM_UTF16_BE)):
        return document.decode("utf-16")

    declaration = ENCODING_DECLARATION.match(document)
    encoding = declaration and codecs.lookup(declaration[1].decode()).name
    if encoding == "euc_kr":
        # EUC-KR spells out a rare syllable in eight bytes. Windows programs say EUC-KR too, but
        # write CP949, which has two bytes for it, and would take those eight for loose letters.
        try:
            return document.decode("euc_kr")
        except UnicodeDecodeError:
            return document.decode("cp949")
    if encoding in ("cp949", "utf-8"):
        return document.decode(encoding)
    return document


def parse(document):
    try:
        root = ElementTree.fromstring(decoded(document), ElementTree.XMLParser(target=TreeBuilder()))
    except (ElementTree.ParseError, LookupError, ValueError) as error:  # The last two are about encodings.
        raise BadXml(str(error))

    elements = []
    waiting = [(0, root)]
    while waiting:
        depth, element = waiting.pop()
        attributes = [Attribute(name, value) for name, value in element.attrib.items()]
        text = (element.text or "") + "".join(child.tail or "" for child in element)
        elements.append(Element(depth, element.tag, attributes, text))
        waiting.extend((depth + 1, child) for child in reversed(element))
    return elements
