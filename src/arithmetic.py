"""The Python side of arithmetic.stet. No number here is ever a float."""
import ast
import operator
import re
import warnings
from fractions import Fraction

import stet
from stet import FormulaError

NAMES = ("points", "played", "expected")
OPERATORS = {ast.Add: operator.add, ast.Sub: operator.sub, ast.Mult: operator.mul, ast.Div: operator.truediv}
PLAIN_NUMBER = re.compile(r"[0-9]*\.?[0-9]+")


def to_stet(number):
    return stet.Fraction(number.numerator, number.denominator)


def evaluator(node, formula):
    """Returns a function from the names' values to the node's. Only arithmetic is let through, so a formula can't run code."""
    match node:
        case ast.Name(name) if name in NAMES:
            return lambda values: Fraction(values[name])
        case ast.Name(name):
            raise FormulaError.unknown_name(name)
        case ast.Constant() if PLAIN_NUMBER.fullmatch(digits := ast.get_source_segment(formula, node)):
            number = Fraction(digits)  # The node's own value has already made 0.1 a float.
            return lambda values: number
        case ast.UnaryOp(ast.USub(), operand):
            inner = evaluator(operand, formula)
            return lambda values: -inner(values)
        case ast.BinOp(left, op, right) if type(op) in OPERATORS:
            first, second = evaluator(left, formula), evaluator(right, formula)
            return lambda values: OPERATORS[type(op)](first(values), second(values))
    raise FormulaError.malformed()


def apply_formula(formula, points, played, expected):
    try:
        with warnings.catch_warnings(action="error"):  # Raise a SyntaxError, and print no warning.
            tree = ast.parse(formula, mode="eval")
        evaluate = evaluator(tree.body, formula)
        return [to_stet(evaluate({"points": each, "played": played, "expected": expected})) for each in points]
    except (SyntaxError, ValueError, RecursionError, MemoryError):  # The last two mean that it nests too deeply.
        raise FormulaError.malformed() from None
    except ZeroDivisionError:
        raise FormulaError.divides_by_zero() from None


def total(points, available):
    earned = sum((Fraction(each.numerator, each.denominator) for each in points), Fraction(0))
    return stet.Total(to_stet(earned), to_stet(100 * earned / available))
