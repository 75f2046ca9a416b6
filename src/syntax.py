"""Reads Python source with ast and tokenize, for syntax.stet. It never runs that source."""
import ast
import importlib.util
import io
import tokenize
import warnings

from stet import Argument, Comment, Expr, Form, Module, NotPython, Operator, Site, Span, Statement, Step, Target

# Stet takes a value of up to 256 levels from Python, and each level of code needs up to three.
MAX_DEPTH = 80

OPERATORS = {ast.Add: Operator.add, ast.USub: Operator.negate, ast.MatMult: Operator.matrix_product}
ELEMENTWISE_COMPARISONS = (ast.Eq, ast.NotEq, ast.Lt, ast.LtE, ast.Gt, ast.GtE)


def parse(source):
    try:
        # This follows a coding line, and makes every line end with "\n".
        text = importlib.util.decode_source(source)
        with warnings.catch_warnings(action="ignore"):
            tree = ast.parse(text)
        comments, statement_lines = read_tokens(text)
        reader = Reader(text.split("\n"), statement_lines)
        body = reader.block(tree.body)
    except SyntaxError as error:
        raise NotPython(error.lineno or None, printable(error.msg))
    except (ValueError, LookupError, tokenize.TokenError) as error:
        raise NotPython(None, printable(str(error)))
    except (RecursionError, MemoryError):
        raise NotPython(None, "the code is nested too deeply")
    return Module(reader.lines, body, reader.sites, comments)


def printable(text):
    """A Python string may hold half of a surrogate pair, which UTF-8 can't."""
    return text.encode(errors="replace").decode()


def read_tokens(text):
    """Returns the comments, and for each line of code, the line where its statement begins.

    The header of a block counts as a statement, along with its decorators.
    """
    comments, statement_lines = [], {}
    start, is_decorator, begins_line = None, False, True
    waiting = []
    for token in tokenize.generate_tokens(io.StringIO(text).readline):
        if token.type == tokenize.COMMENT:
            waiting.append(token)
        elif token.type == tokenize.NEWLINE:
            begins_line = True
            if start is not None and not is_decorator:
                statement_lines.update(dict.fromkeys(range(start, token.start[0] + 1), start))
                comments += [Comment(each.start[0], start, each.string) for each in waiting]
                start, waiting = None, []
        elif begins_line and token.type not in (tokenize.NL, tokenize.INDENT, tokenize.DEDENT):
            start = start or token.start[0]
            is_decorator, begins_line = token.string == "@", False
    comments += [Comment(each.start[0], None, each.string) for each in waiting]
    return comments, statement_lines


def operator(node):
    return OPERATORS.get(type(node), Operator.other)


def constant(value):
    match value:
        case None:
            return Form.nothing
        case bool():
            return Form.flag(value)
        case int() if value < 2**63:
            return Form.integer(value)
        case int() | float() | complex():
            return Form.number
        case str():
            return Form.text(printable(value))
    return Form.ellipsis if value is ... else Form.not_array([])


def has_star(nodes):
    return any(isinstance(node, ast.Starred) for node in nodes)


def limits_depth(method):
    def limited(reader, node):
        reader.depth += 1
        if reader.depth > MAX_DEPTH:
            raise RecursionError
        result = method(reader, node)
        reader.depth -= 1
        return result

    return limited


class Reader:
    """Turns ast's nodes into those of syntax.stet, and collects the sites on the way."""

    def __init__(self, lines, statement_lines):
        self.lines = lines
        self.statement_lines = statement_lines
        self.sites = []
        self.depth = 0

    def span(self, node):
        column = self.column(node.lineno, node.col_offset)
        return Span(node.lineno, column, node.end_lineno, self.column(node.end_lineno, node.end_col_offset))

    def column(self, line, byte_offset):
        text = self.lines[line - 1]
        return byte_offset if text.isascii() else len(text.encode()[:byte_offset].decode(errors="ignore"))

    def site(self, title, node):
        site = Site(printable(title), self.span(node), self.statement_lines[node.lineno])
        self.sites.append(site)
        return site

    @limits_depth
    def block(self, nodes):
        return [statement for node in nodes for statement in self.statements(node)]

    def statements(self, node):
        match node:
            case ast.Assign(targets, value):
                return [Statement.assign([self.target(each) for each in targets], self.expr(value))]
            case ast.AnnAssign(target, _, None):
                return [self.assign_unknown(self.target(target), "a declaration", node)]
            case ast.AnnAssign(target, _, value):
                return [Statement.assign([self.target(target)], self.expr(value))]
            case ast.AugAssign(target, op, value):
                site = self.site(ast.unparse(target), target)
                return [Statement.update(site, self.expr(target), operator(op), self.expr(value))]
            case ast.Import(aliases):
                return [self.bring_in(alias, alias.name if alias.asname else alias.name.split(".")[0]) for alias in aliases]
            case ast.ImportFrom(module, aliases, level):
                return [self.bring_in(alias, f"{'.' * level}{module or ''}.{alias.name}") for alias in aliases]
            case ast.Expr() | ast.Assert() | ast.Delete():
                return [Statement.evaluate(part) for part in self.parts(node)]

        # All that's known of any other statement is which names it may set.
        names = [each for each in ast.walk(node) if isinstance(each, ast.Name) and isinstance(each.ctx, ast.Store)]
        return [self.assign_unknown(self.target(name), "this kind of statement", name) for name in names]

    def bring_in(self, alias, path):
        return Statement.bring_in(self.site(alias.asname or alias.name.split(".")[0], alias), path)

    def assign_unknown(self, target, what, node, parts=()):
        return Statement.assign([target], Expr(self.span(node), Form.unfamiliar(what, list(parts))))

    @limits_depth
    def target(self, node):
        match node:
            case ast.Tuple(items) | ast.List(items):
                return Target.several([self.target(item) for item in items])
            case ast.Starred(inner):
                return Target.starred(self.target(inner))
        return Target.single(self.site(ast.unparse(node), node), self.expr(node))

    @limits_depth
    def expr(self, node):
        return Expr(self.span(node), self.form(node))

    def parts(self, node):
        """The expressions directly inside a node, counting those of its keyword arguments."""
        children = [each.value if isinstance(each, ast.keyword) else each for each in ast.iter_child_nodes(node)]
        return [self.expr(child) for child in children if isinstance(child, ast.expr)]

    def form(self, node):
        match node:
            case ast.Name(name):
                return Form.variable(name)
            case ast.Constant(value):
                return constant(value)
            case ast.Tuple(items) if not has_star(items):
                return Form.tuple(self.parts(node))
            case ast.List(items) if not has_star(items):
                return Form.list(self.parts(node))
            case ast.Slice(start, stop, step):
                missing = Expr(self.span(node), Form.nothing)
                return Form.slice(*[self.expr(part) if part else missing for part in (start, stop, step)])
            case ast.Attribute(owner, name):
                return Form.attribute(self.expr(owner), name)
            case ast.Subscript(owner, index):
                return Form.subscript(self.expr(owner), self.expr(index))
            case ast.JoinedStr():
                # Python 3.11 can misplace the expressions in a formatted string.
                for inner in ast.walk(node):
                    ast.copy_location(inner, node)
                return Form.not_array(self.parts(node))
            case ast.UnaryOp(ast.Not()) | ast.Dict() | ast.Set() | ast.Tuple() | ast.List():
                return Form.not_array(self.parts(node))
            case ast.UnaryOp(op, operand):
                return Form.unary(operator(op), self.expr(operand))
            case ast.BinOp():
                return self.chain(node)
            case ast.Compare(left, [op], [right]) if isinstance(op, ELEMENTWISE_COMPARISONS):
                return Form.chain(self.expr(left), [Step(Operator.other, self.expr(right), self.span(node))])
            case ast.Call(function, positional, named) if not has_star(positional) and all(each.arg for each in named):
                arguments = [Argument(None, self.expr(each)) for each in positional]
                arguments += [Argument(each.arg, self.expr(each.value)) for each in named]
                return Form.call(self.expr(function), arguments)
            case ast.Call():
                return Form.unfamiliar("a call with * or **", self.parts(node))
        return Form.unfamiliar("this kind of expression", self.parts(node))

    def chain(self, node):
        steps = []
        while isinstance(node, ast.BinOp):
            steps.append(Step(operator(node.op), self.expr(node.right), self.span(node)))
            node = node.left
        return Form.chain(self.expr(node), steps[::-1])
