"""Reads Python source with ast and tokenize, for syntax.stet. It never runs that source."""
import ast
import contextlib
import gc
import importlib.util
import io
import tokenize
import warnings

from stet import Argument, Callee, Comment, Expr, Form, Local, Module, Names, NotPython, Operator, Role
from stet import Scope, Signature, Site, Span, Statement, Step, Target

# Stet takes a value of up to 256 levels from Python, and each level of code needs up to three.
MAX_DEPTH = 80

OPERATORS = {ast.Add: Operator.add, ast.Sub: Operator.subtract, ast.USub: Operator.negate, ast.MatMult: Operator.matrix_product}
OPERATORS |= dict.fromkeys((ast.BitAnd, ast.BitOr, ast.BitXor, ast.Invert), Operator.bitwise)
ELEMENTWISE_COMPARISONS = (ast.Eq, ast.NotEq, ast.Lt, ast.LtE, ast.Gt, ast.GtE)


# A tree has no cycles, and looking for them as often as usual takes half the time on a large file.
gc.set_threshold(1_000_000)


def parse(source):
    try:
        # This follows a coding line, and makes every line end with "\n".
        text = importlib.util.decode_source(source)
        with warnings.catch_warnings(action="ignore"):
            tree = ast.parse(text)
        # Without a line end, tokenize may not end the last statement.
        comments, statement_lines = read_tokens(text + "\n")
        reader = Reader(text.split("\n"), statement_lines)
        top = Scope(reader.block(tree.body), reader.inner, None, False, [], reader.declared)
    except SyntaxError as error:
        raise NotPython(error.lineno or None, printable(error.msg))
    except (ValueError, LookupError, tokenize.TokenError) as error:
        raise NotPython(None, printable(str(error)))
    except (RecursionError, MemoryError):
        raise NotPython(None, "the code is nested too deeply")
    return Module(reader.lines, top, reader.sites, comments, reader.shared_names)


def printable(text):
    """A Python string may hold half of a surrogate pair, which UTF-8 can't."""
    return text.encode(errors="replace").decode()


def read_tokens(text):
    """Returns the comments, and for each line of code, the line where its statement begins.

    The header of a block counts as a statement, along with its decorators.
    """
    comments, statement_lines = [], {}
    start, is_decorator, begins_line = None, False, True
    waiting = []

    # ast has checked the indentation, which tokenize may misjudge around a backslash.
    lines = io.StringIO(text)
    for token in tokenize.generate_tokens(lambda: lines.readline().lstrip(" \t\f")):
        if token.type == tokenize.COMMENT:
            waiting.append(token)
        elif token.type == tokenize.NEWLINE:
            begins_line = True
            if start is not None and not is_decorator:
                statement_lines.update(dict.fromkeys(range(start, token.start[0] + 1), start))
                comments += [comment(each, start) for each in waiting]
                start, waiting = None, []
        elif begins_line and token.type != tokenize.NL:
            start = start or token.start[0]
            is_decorator, begins_line = token.string == "@", False
    comments += [comment(each, None) for each in waiting]
    return comments, statement_lines


def comment(token, statement):
    """The token's line has lost its indentation."""
    line, column = token.start
    return Comment(line, statement, token.string, column == 0)


def operator(node):
    return OPERATORS.get(type(node), Operator.other)


def constant(value):
    match value:
        case None:
            return Form.nothing
        case bool():
            return Form.flag(value)
        case int() if value < 2**63:
            return Form.integer(value)
        case int() | float() | complex():
            return Form.number
        case str():
            return Form.text(printable(value))
    return Form.ellipsis if value is ... else Form.not_array([])


def role_of(parameter):
    return Role.receiver if parameter.arg in ("self", "cls") else Role.ordinary


def has_star(nodes):
    return any(isinstance(node, ast.Starred) for node in nodes)


def names_in(node, context):
    return [each for each in ast.walk(node) if isinstance(each, ast.Name) and isinstance(each.ctx, context)]


def callees(nodes):
    for node in nodes:
        match node:
            case ast.Call(ast.Name(name)):
                yield Callee.variable(name)
            case ast.Call(ast.Attribute(_, name)):
                yield Callee.attribute(name)


def limits_depth(method):
    def limited(reader, node):
        reader.depth += 1
        if reader.depth > MAX_DEPTH:
            raise RecursionError
        result = method(reader, node)
        reader.depth -= 1
        return result

    return limited


class Reader:
    """Turns ast's nodes into those of syntax.stet, and collects the sites on the way."""

    def __init__(self, lines, statement_lines):
        self.lines = lines
        self.statement_lines = statement_lines
        self.sites = []
        self.shared_names = []
        self.depth = 0
        self.scope = ""
        self.inner = []
        self.declared = []

    def span(self, node):
        column = self.column(node.lineno, node.col_offset)
        return Span(node.lineno, column, node.end_lineno, self.column(node.end_lineno, node.end_col_offset))

    def column(self, line, byte_offset):
        text = self.lines[line - 1]
        return byte_offset if text.isascii() else len(text.encode()[:byte_offset].decode(errors="ignore"))

    def site(self, title, node, role=Role.ordinary):
        statement = self.statement_lines[node.lineno]
        site = Site(printable(title), self.span(node), statement, role, self.scope, len(self.sites))
        self.sites.append(site)
        return site

    @limits_depth
    def block(self, nodes):
        return [statement for node in nodes for statement in self.statements(node)]

    def statements(self, node):
        match node:
            case ast.Assign(targets, value):
                return [Statement.assign([self.target(each) for each in targets], self.expr(value))]
            case ast.AnnAssign(ast.Name(name) as target, _, None):
                self.declared.append(self.site(name, target))
                return [Statement.declare(self.declared[-1])]
            case ast.AnnAssign(target, _, None):
                return [self.assign(self.target(target), Form.input(ast.unparse(target)), node)]
            case ast.AnnAssign(target, _, value):
                return [Statement.assign([self.target(target)], self.expr(value))]
            case ast.AugAssign(target, op, value):
                site = self.site(ast.unparse(target), target)
                return [Statement.update(site, self.expr(target), operator(op), self.expr(value))]
            case ast.Import(aliases):
                paths = [alias.name if alias.asname else alias.name.split(".")[0] for alias in aliases]
                return [self.bring_in(alias, path, Role.library) for alias, path in zip(aliases, paths)]
            case ast.ImportFrom(_, [ast.alias("*")]):
                return [Statement.bring_in_all]
            case ast.ImportFrom(module, aliases, level):
                source = f"{'.' * level}{module or ''}"
                role = Role.library if source.split(".")[0] == "numpy" else Role.ordinary
                return [self.bring_in(alias, f"{source}.{alias.name}", role) for alias in aliases]
            case ast.Global(names) | ast.Nonlocal(names):
                self.shared_names += names
                return []
            case ast.Expr() | ast.Assert():
                return [Statement.evaluate(part) for part in self.parts(node)]
            case ast.Delete():
                deleted = [Statement.delete(name.id) for name in names_in(node, ast.Del)]
                return [*map(Statement.evaluate, self.parts(node)), *deleted]
            case ast.Raise() | ast.Break() | ast.Continue():
                return [*map(Statement.evaluate, self.parts(node)), Statement.leave]
            case ast.Return(None):
                return [Statement.leave]
            case ast.Return(value):
                return [Statement.give_back(self.site("return", node), self.expr(value)), Statement.leave]
            case ast.FunctionDef() | ast.AsyncFunctionDef():
                return self.function(node)
            case ast.ClassDef():
                with self.inside(node) as siblings:
                    siblings.append(Scope(self.block(node.body), self.inner, None, True, [], self.declared))
                return [*map(Statement.evaluate, self.parts(node)), Statement.define(node.name, None)]
            case ast.If():
                return self.branches(node)
            case ast.For(target, items, body, otherwise) | ast.AsyncFor(target, items, body, otherwise):
                loop = Statement.for_each(self.target(target), self.expr(items), self.block(body))
                return [loop, self.optional(self.block(otherwise))]
            case ast.While(test, body, otherwise):
                loop = Statement.repeat(self.span(node), [Statement.evaluate(self.expr(test)), *self.block(body)])
                return [loop, self.optional(self.block(otherwise))]
            case ast.With() | ast.AsyncWith():
                return self.with_block(node)
            case ast.Try() | ast.TryStar():
                return self.try_block(node)
            case ast.Match():
                return self.match_block(node)

        # All that's known of any other statement is which names it may set.
        return [self.assign_unknown(self.target(name), "this kind of statement", name) for name in names_in(node, ast.Store)]

    @contextlib.contextmanager
    def inside(self, node):
        """Enters a function or a class, and gives the list of scopes that it belongs in."""
        scope, siblings, declared = self.scope, self.inner, self.declared
        self.scope, self.inner, self.declared = f"{scope}{node.name}.", [], []
        yield siblings
        self.scope, self.inner, self.declared = scope, siblings, declared

    def function(self, node):
        args = node.args
        positional = args.posonlyargs + args.args
        defaults = [None] * (len(positional) - len(args.defaults)) + args.defaults + args.kw_defaults
        with self.inside(node) as siblings:
            first_site = len(self.sites)
            result = self.site("return", node, Role.result)
            sites = [self.site(each.arg, each, role_of(each)) for each in positional + args.kwonlyargs]
            body = [self.parameter(site, Form.input(site.title)) for site in sites]
            gathering = [self.site(each.arg, each) for each in (args.vararg, args.kwarg) if each]
            body += [self.parameter(site, Form.not_array([])) for site in gathering]
            body += self.block(node.body)
            own_names = [site.title for site in self.sites[first_site:] if site.scope == self.scope]
            siblings.append(Scope(body, self.inner, result, False, own_names, self.declared))

        names = [each.arg for each in positional] + ["*"] + [each.arg for each in args.kwonlyargs]
        is_generator = any(isinstance(each, ast.Yield | ast.YieldFrom) for each in ast.walk(node))
        is_plain = isinstance(node, ast.FunctionDef) and not node.decorator_list and not is_generator
        required = [site.title for site, default in zip(sites, defaults) if not default]
        definition = Statement.define(node.name, Signature(names, required, sites, gathering, result, is_plain))
        header = [Statement.evaluate(self.expr(each)) for each in node.decorator_list]
        header += [Statement.default(site, self.expr(each)) for site, each in zip(sites, defaults) if each]
        return [*header, definition]

    def parameter(self, site, form):
        if site.role == Role.receiver:
            form = Form.not_array([])
        target = Target.single(site, Expr(site.span, Form.variable(site.title)))
        return Statement.assign([target], Expr(site.span, form))

    def optional(self, block):
        return Statement.choice([block, []])

    def branches(self, node):
        """An if with all its elifs is one choice, so that a long one isn't deep."""
        tests, blocks, rest = [], [], [node]
        while len(rest) == 1 and isinstance(rest[0], ast.If):
            tests.append(Statement.evaluate(self.expr(rest[0].test)))
            blocks.append(self.block(rest[0].body))
            rest = rest[0].orelse
        return [*tests, Statement.choice([*blocks, self.block(rest)])]

    def with_block(self, node):
        header = []
        for item in node.items:
            header.append(Statement.evaluate(self.expr(item.context_expr)))
            if item.optional_vars:
                header.append(self.assign_unknown(self.target(item.optional_vars), "a with", item.optional_vars))
        called = list(callees(item.context_expr for item in node.items))
        return [*header, Statement.managed(called, self.block(node.body))]

    def try_block(self, node):
        body = Statement.attempt(self.block(node.body + node.orelse))
        handlers = [self.captures([each]) + self.block(each.body) for each in node.handlers]

        # A finally sees a handler that stopped partway, and several handlers of an except* may run.
        may_stop = node.finalbody or isinstance(node, ast.TryStar)
        handled = map(Statement.attempt, handlers) if may_stop else [Statement.choice([*handlers, []])]
        return [body, *handled, *self.block(node.finalbody)]

    def match_block(self, node):
        # A case sets its names even if its guard then fails.
        captures = self.captures(each for case in node.cases for each in ast.walk(case.pattern))
        guards = [Statement.evaluate(self.expr(case.guard)) for case in node.cases if case.guard]
        blocks = [self.block(case.body) for case in node.cases]
        return [Statement.evaluate(self.expr(node.subject)), *captures, *guards, Statement.choice([*blocks, []])]

    def captures(self, nodes):
        """Sets the names that patterns and `except ... as` give, which ast holds as plain strings."""
        named = [(getattr(node, "name", None) or getattr(node, "rest", None), node) for node in nodes]
        return [self.assign_unknown(self.variable(name, node), "a pattern", node) for name, node in named if name]

    def variable(self, name, node):
        return Target.single(self.site(name, node), Expr(self.span(node), Form.variable(name)))

    def bring_in(self, alias, path, role):
        return Statement.bring_in(self.site(alias.asname or alias.name.split(".")[0], alias, role), path)

    def assign(self, target, form, node):
        return Statement.assign([target], Expr(self.span(node), form))

    def assign_unknown(self, target, what, node):
        return self.assign(target, Form.unfamiliar(what, []), node)

    @limits_depth
    def target(self, node):
        match node:
            case ast.Tuple(items) | ast.List(items):
                return Target.several([self.target(item) for item in items])
            case ast.Starred(inner):
                return Target.starred(self.target(inner))
        return Target.single(self.site(ast.unparse(node), node), self.expr(node))

    @limits_depth
    def expr(self, node):
        return Expr(self.span(node), self.form(node))

    def parts(self, node):
        """The expressions directly inside a node, counting those of its keyword arguments."""
        children = [each.value if isinstance(each, ast.keyword) else each for each in ast.iter_child_nodes(node)]
        return [self.expr(child) for child in children if isinstance(child, ast.expr)]

    def form(self, node):
        match node:
            case ast.Name(name):
                return Form.variable(name)
            case ast.Constant(value):
                return constant(value)
            case ast.Tuple(items) if not has_star(items):
                return Form.tuple(self.parts(node))
            case ast.List(items) if not has_star(items):
                return Form.list(self.parts(node))
            case ast.Slice(start, stop, step):
                missing = Expr(self.span(node), Form.nothing)
                return Form.slice(*[self.expr(part) if part else missing for part in (start, stop, step)])
            case ast.Attribute(owner, name):
                return Form.attribute(self.expr(owner), name)
            case ast.Subscript(owner, index):
                return Form.subscript(self.expr(owner), self.expr(index))
            case ast.JoinedStr():
                # Python 3.11 can misplace the expressions in a formatted string.
                for inner in ast.walk(node):
                    ast.copy_location(inner, node)
                return Form.not_array(self.parts(node))
            case ast.FormattedValue() | ast.UnaryOp(ast.Not()) | ast.Compare(_, [ast.Is() | ast.IsNot()]):
                return Form.not_array(self.parts(node))
            case ast.Dict() | ast.Set() | ast.Tuple() | ast.List():
                return Form.collection(self.parts(node))
            case ast.UnaryOp(op, operand):
                return Form.unary(operator(op), self.expr(operand))
            case ast.BinOp():
                return self.chain(node)
            case ast.Compare(left, [op], [right]) if isinstance(op, ELEMENTWISE_COMPARISONS):
                return Form.chain(self.expr(left), [Step(Operator.compare, self.expr(right), self.span(node))])
            case ast.NamedExpr(target, value):
                return Form.named(self.site(target.id, target), self.expr(value))
            case ast.Lambda(args):
                parameters = [each for each in ast.iter_child_nodes(args) if isinstance(each, ast.arg)]
                return Form.deferred([Local(Names.single(each.arg), None) for each in parameters], self.parts(args) + self.parts(node))
            case ast.ListComp() | ast.SetComp() | ast.DictComp() | ast.GeneratorExp():
                return self.comprehension(node)
            case ast.IfExp(test, chosen, other):
                return Form.either(self.expr(test), self.expr(chosen), self.expr(other))
            case ast.Call(function, positional, named) if not has_star(positional) and all(each.arg for each in named):
                arguments = [Argument(None, self.expr(each)) for each in positional]
                arguments += [Argument(each.arg, self.expr(each.value)) for each in named]
                return Form.call(self.expr(function), arguments)
            case ast.Call():
                return Form.starred_call(self.parts(node))
        return Form.unfamiliar("this kind of expression", self.parts(node))

    def chain(self, node):
        steps = []
        while isinstance(node, ast.BinOp):
            steps.append(Step(operator(node.op), self.expr(node.right), self.span(node)))
            node = node.left
        return Form.chain(self.expr(node), steps[::-1])

    def comprehension(self, node):
        names, parts = [], self.parts(node)
        for clause in node.generators:
            parts += map(self.expr, clause.ifs)
            names.append(Local(self.names(clause.target), self.expr(clause.iter)))
        return (Form.deferred if isinstance(node, ast.GeneratorExp) else Form.enclosed)(names, parts)

    @limits_depth
    def names(self, node):
        match node:
            case ast.Name(name):
                return Names.single(name)
            case ast.Tuple(items) | ast.List(items):
                return Names.several([self.names(item) for item in items])
            case ast.Starred(inner):
                return Names.starred(self.names(inner))
        return Names.several([])  # An attribute or a subscript sets no name.
