// Checks a program's names and types, and turns it into instructions.
import ./arithmetic { Operator }
import ./code { FieldName, Format, Instruction, Op, Program, Routine, Site, Static }
import ./holds { ArrayField }
import ./parser
import ./pointers { max_object_size }
import ./source { Mistake, Span, mistake }
import ./syntax {
  Arm, Block, Declaration, Expr, Function, Logical, Loop, Member, Name, Statement, TypeSyntax,
  Unary, Variable, max_nesting,
}
import ./types { Number, Type, int }
import ./values { Shape }

part compile_calls
part compile_declarations
part compile_expressions
part compile_pointers
part compile_statements
part compile_types

type Compiler {
  program: Program = Program {},
  names: Map<Text, Meaning> = Map(),
  structure_names: Set<Text> = Set(),  // Including those that have no layout yet.
  returns: Type? = none,               // The result of the function that's being compiled.
  locals: List<Local> = [],            // The variables in scope.
  scope_start: Int = 0,                // The first slot of the innermost block.
  loops: List<LoopExits> = [],
}

fn too_deep(span: Span) -> Mistake { mistake(span, "this is too long or nested too deeply") }

fn Compiler.emit(edit self, take op: Op, span: Span) {
  @program.code.push(Instruction { op, span })
}

fn Compiler.site(edit self, name: Str, type: Type, span: Span) -> Int {
  size = @size(type)
  alignment = @program.layouts.alignment(type)
  @program.sites.push(Site { name, type, size, alignment, span })
  @program.sites.size - 1
}

fn Compiler.add_static(edit self, site: Int, take literal: List<u8>?) -> Int {
  @program.statics.push(Static { site, literal })
  @program.statics.size - 1
}

fn Compiler.here(self) -> Int { @program.code.size }

// Emits a jump that has no target yet, and returns its position, to pass to `land`.
fn Compiler.jump(edit self, span: Span) -> Int {
  @emit(:jump(0), span)
  @here() - 1
}

// The same for a jump that's taken if the condition is 0 or null.
fn Compiler.jump_unless(edit self, condition: Expr) -> Int {
  @scalar(condition)
  @emit(:jump_unless(0), condition.span)
  @here() - 1
}

// Makes that jump go to the next instruction to be emitted.
fn Compiler.land(edit self, jump: Int) {
  target = @here()
  edit op = @program.code[jump].op
  op = if op is :jump(_) { :jump(target) } else { :jump_unless(target) }
}
